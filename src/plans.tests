// Today is 2027-03-01.
import ./blends { Blend }
import ./dates { date }
import ./mixtures { rules, today }
import ./views { ComponentView }

const sherry: Material = :wood("sherry")
const bourbon: Material = :wood("bourbon")

fn lot(code: Str) -> Lot { Lot { vessel: "{code}", number: 1 } }

fn pour(on: Str, into: Str, material: Material, from: [Str] = []) -> Pour {
  drawn_from = from.map(code => lot(code))
  Pour { movement: 1, date: date(on), into: lot(into), material, drawn_from }
}

fn move(on: Str, material: Material, sources: List<Text>? = none) -> Move {
  Move { date: date(on), material, sources: sources.map(codes => Set.of(codes)) }
}

// One filling was split between the sherry casks EARLY and LATE. LATE's part has ten days less in
// wood, and so in sherry, and is all that tracing lists if nothing is planned.
fn split_filling() -> Records {
  pours: List<Pour> = [
    pour("2020-01-01", "BARREL", bourbon),
    pour("2026-01-01", "TANK", :steel, ["BARREL"]),
    pour("2026-03-01", "EARLY", sherry, ["TANK"]),
    pour("2026-03-11", "LATE", sherry, ["TANK"]),
  ]

  lots: List<Lot> = [lot("EARLY"), lot("LATE")]
  Records { today, as_of: today, ready: today, rules: rules(), lots, pours }
}

fn components_on(on: Str, moves: List<Move>) -> List<ComponentView> {
  blend = Blend(Plan { moves, rest_days: 0 }.carry_out(split_filling()), date(on))
  List.filled_by(blend.components.size, at => blend.view(at))
}

// Each component's last recorded vessel, its days in wood since 2026, and its finish.
fn listed_on(on: Str, moves: List<Move>) -> List<(Text?, Int, Int)> {
  components_on(on, moves)
    .map(each => (each.periods[2].vessel, each.days_in_wood - 2192, each.finish_days))
}

test "whisky that only becomes the youngest by being moved isn't missed" {
  expect listed_on("2027-05-01", []) == [("LATE", 416, 416)]

  in_steel: List<Move> = [
    move("2027-03-01", :steel, ["EARLY"]),
    move("2027-04-01", sherry, ["EARLY"]),
  ]
  expect listed_on("2027-05-01", in_steel) == [("EARLY", 395, 395)]
}

test "nor is whisky whose finish is started again, however briefly it's in another type" {
  there_and_back: List<Move> = [move("2027-04-01", bourbon, ["EARLY"]), move("2027-04-01", sherry)]
  expect listed_on("2027-05-01", there_and_back) == [("LATE", 416, 416), ("EARLY", 426, 30)]
}

test "a move takes just its own sources, though an earlier one took them all" {
  moves: List<Move> = [move("2027-03-01", :glass), move("2027-04-01", bourbon, ["LATE"])]
  expect listed_on("2027-05-01", moves).sorted_by(each => each.2)
    == [("LATE", 385, 30), ("EARLY", 365, 365)]
}

test "moves whose dates have passed are made today, in order" {
  overdue: List<Move> = [move("2027-01-01", bourbon), move("2027-02-01", sherry)]
  expect listed_on("2027-03-11", overdue) == [("LATE", 365, 10)]
  expect components_on("2027-03-11", overdue)[0].periods[3..].map(period => period.from)
    == [today, today]
}

test "a plan is ready after its last move, or today if that's later, and then its rest" {
  plans: List<(List<Move>, Text?)> = [
    ([], "2027-03-11"),
    ([move("2027-01-01", sherry)], "2027-03-11"),
    ([move("2027-01-01", sherry), move("2027-04-01", :steel, ["LATE"])], "2027-04-11"),
    ([move("9999-12-21", sherry)], "9999-12-31"),
    ([move("9999-12-22", sherry)], none),
  ]

  for (moves, ready) in plans {
    expect Plan { moves, rest_days: 10 }.ready_date(today) == ready.map(text => date(text))
  }
}
