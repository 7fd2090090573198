import random
import sim
import tasks
import ./dates { date }
import ./journey { WoodTime }
import ./stock { Stock }

type Vessel = butt | hogshead | barrel | tank | jar | vat

table material_of(vessel: Vessel) -> Material {
  :butt or :hogshead => :wood("sherry")
  :barrel            => :wood("bourbon")
  :tank or :vat      => :steel
  :jar               => :glass
}

// The service's records, without its database.
type Warehouse {
  today: Date = date("2020-01-01"),
  stocks: List<Stock> = Vessel.all.map(_ => stock.unused),
  pours: List<Pour> = [],
}

fn Warehouse.wait(edit self, days: Int) {
  @today = @today.plus_days(days) else panic("tests end before the calendar does")
}

fn Warehouse.lot(self, vessel: Vessel) -> Lot {
  Lot { vessel: vessel.name, number: @stocks[Int(vessel)].lot }
}

fn Warehouse.draw(edit self, vessel: Vessel, empties: Bool) {
  @stocks[Int(vessel)] = @stocks[Int(vessel)].after_draw(0.001, empties, @today)
}

// With no sources, it's a filling. Each source says whether it's emptied.
fn Warehouse.pour(edit self, into: Vessel, sources: [(Vessel, Bool)] = []) {
  drawn_from = sources.map(source => @lot(source.0))
  for (vessel, empties) in sources { @draw(vessel, empties) }
  @stocks[Int(into)] = @stocks[Int(into)].after_pour(1000, @today)
  material = material_of(into)
  @pours.push(Pour { movement: @pours.size, date: @today, into: @lot(into), material, drawn_from })
}

fn Warehouse.trace(self, vessels: [Vessel]) -> List<Component> {
  components(vessels.map(vessel => @lot(vessel)), @pours, @today)
}

// Each component's filling, and its days in wood.
fn Warehouse.days_in(self, vessel: Vessel) -> List<(Int, Int)> {
  @trace([vessel]).map(each => (each.filling, each.journey.maturity.wood?.days else 0))
}

test "an emptied cask's old contents are no part of its refill" {
  var warehouse = Warehouse {}
  warehouse.pour(:butt)
  warehouse.wait(4000)
  warehouse.pour(:tank, [(:butt, true)])
  warehouse.pour(:butt)
  warehouse.wait(10)
  expect warehouse.days_in(:butt) == [(2, 10)]
  expect warehouse.days_in(:tank) == [(0, 4000)]
}

test "a top-up is in what's drawn after it, and not before, even on the same day" {
  var warehouse = Warehouse {}
  warehouse.pour(:butt)
  warehouse.wait(4000)
  warehouse.pour(:jar, [(:butt, false)])
  warehouse.pour(:butt)
  warehouse.pour(:tank, [(:butt, false)])
  expect warehouse.days_in(:jar) == [(0, 4000)]
  expect warehouse.days_in(:tank) == [(0, 4000), (2, 0)]
}

test "a filling that's split and mixed again many times is as old as its youngest part" {
  var warehouse = Warehouse {}
  warehouse.pour(:butt)
  for _ in 0..1000 {
    warehouse.wait(2)
    warehouse.pour(:tank, [(:butt, false)])
    warehouse.wait(1)
    warehouse.pour(:butt, [(:tank, true)])
  }

  expect warehouse.days_in(:butt) == [(0, 2000)]
}

test "new spirit that's mixed outside wood is one component, under its latest filling" {
  var warehouse = Warehouse {}
  for _ in 0..3 {
    warehouse.pour(:jar)
    warehouse.pour(:tank, [(:jar, true)])
    warehouse.wait(1)
  }

  warehouse.pour(:butt, [(:tank, false)])
  warehouse.pour(:tank)
  warehouse.wait(10)
  expect warehouse.days_in(:butt) == [(4, 10)]
}

test "new spirit keeps its latest filling when an earlier one is poured on top" {
  var warehouse = Warehouse {}
  warehouse.pour(:jar)
  warehouse.pour(:tank)
  warehouse.pour(:tank, [(:jar, true)])
  expect warehouse.days_in(:tank) == [(1, 0)]
}

test "a mixture of two vats of new spirit is one component, unless it's made in wood" {
  var warehouse = Warehouse {}
  warehouse.pour(:jar)
  warehouse.pour(:tank)
  warehouse.pour(:vat, [(:jar, false), (:tank, false)])
  warehouse.pour(:butt, [(:jar, false), (:tank, false)])
  expect warehouse.days_in(:vat) == [(1, 0)]
  expect warehouse.days_in(:butt) == [(0, 0), (1, 0)]
}

test "a filling that's recorded late isn't the latest" {
  var warehouse = Warehouse {}
  warehouse.pour(:tank)
  warehouse.wait(-1)
  warehouse.pour(:jar)
  warehouse.wait(1)
  warehouse.pour(:tank, [(:jar, true)])
  expect warehouse.days_in(:tank) == [(0, 0)]
}

test "a history that lacks a lot's pours gives no answer" {
  var warehouse = Warehouse {}
  warehouse.pour(:butt)
  warehouse.pour(:barrel)
  warehouse.pour(:tank, [(:butt, false), (:barrel, false)])
  _ = warehouse.pours.remove(1)
  sim.allow_panics(1)
  expect tasks.isolated(() => warehouse.days_in(:tank)) fails tasks.StopReport { .. }
}

// ## Long histories
// A distillery does the same things to many casks, and these vessels are never emptied.

table Place  | material: Material | is_shared: Bool {
  spirit_vat | :steel             | true
  tank       | :steel             | true
  tun        | :wood("sherry")    | true
  own_barrel | :wood("bourbon")   | false
  own_butt   | :wood("sherry")    | false
}

// It's a filling if it's from nowhere.
data Move { from: Place?, into: Place }

// The moves are made once a day, each time with the next barrel and butt.
data Routine { moves: List<Move>, turns: Turns }
type Turns = once | first_to_last | last_to_first

const casks = 200

fn Place.lot(self, turn: Int) -> Lot {
  Lot { vessel: if @is_shared { @name } else { "{@name} {turn}" }, number: 1 }
}

// Returns how many pours the routines make, and how many components are listed for all the butts.
fn trace_routines(routines: [Routine]) -> (Int, Int) {
  var pours = List<Pour>(), filled = Set<Lot>(), day = date("2000-01-01").day_number()
  for routine in routines {
    for nth in 0..(if routine.turns == :once { 1 } else { casks }) {
      turn = if routine.turns == :last_to_first { casks - 1 - nth } else { nth }
      day += 1
      for Move { from, into } in routine.moves {
        drawn_from: List<Lot> = if from is some(place) { [place.lot(turn)] } else { [] }
        if from == into or drawn_from.any(lot => not filled.has(lot)) { continue }

        filled.add(into.lot(turn))
        pours.push(Pour {
          movement: pours.size,
          date: Date.from_day_number(day),
          into: into.lot(turn),
          material: into.material,
          drawn_from,
        })
      }
    }
  }

  butts = List.filled_by(casks, turn => Place.own_butt.lot(turn))
  (pours.size, components(butts, pours, Date.from_day_number(day)).size)
}

fn routine_of(turns: Turns, moves: [(Place?, Place)]) -> Routine {
  Routine { moves: moves.map(((from, into)) => Move { from, into }), turns }
}

test "a cask that was tipped back doesn't put all of a spirit vat's fillings in each later cask" {
  (_, listed) = trace_routines([
    routine_of(:once, [(none, :own_barrel), (:own_barrel, :spirit_vat)]),
    routine_of(:first_to_last, [(none, :spirit_vat), (:spirit_vat, :own_butt)]),
  ])

  // Each butt has its own day's spirit, and they all have some of the barrel's.
  expect listed == casks + 1
}

test "a filling that's finished in many casks is listed for its youngest and its shortest finish" {
  (_, listed) = trace_routines([
    routine_of(:first_to_last, [(none, :tun), (:tun, :tank)]),
    routine_of(:first_to_last, [(:tank, :own_barrel)]),
    routine_of(:last_to_first, [(:own_barrel, :own_butt)]),
  ])

  expect listed == 2 * casks
}

test "leftover spirit that goes back to its vat doesn't lengthen the way of each later cask" {
  var warehouse = Warehouse {}
  warehouse.pour(:vat)
  for _ in 0..casks {
    warehouse.pour(:tank, [(:vat, false)])
    warehouse.pour(:butt, [(:tank, false)])
    warehouse.pour(:vat, [(:tank, true)])
    warehouse.wait(1)
  }

  expect warehouse.trace([:butt]).map(each => each.journey.periods().size) == List.filled(casks, 3)
}

test "new spirit is followed by a shortest way, however it goes between vats" (
  moves: List<(u8, u8, Bool)>,
) {
  vats: List<Vessel> = [:vat, :tank, :jar]
  var warehouse = Warehouse {}, shortest: List<Int?> = [1, none, none]
  warehouse.pour(:vat)
  for (a, b, empties) in moves {
    (from, into) = (Int(a) % 3, Int(b) % 3)
    if from == into { continue }

    periods = 1 + (shortest[from] else continue)
    warehouse.pour(vats[into], [(vats[from], empties)])
    shortest[into] = min(periods, shortest[into] else periods)
    if empties { shortest[from] = none }

    expect warehouse.trace([vats[into]])[0].journey.periods().size == shortest[into]
  }
}

// Whisky that ends in a butt has been in one type of cask or in several, and of each there's a
// youngest part and one with the shortest finish.
test "whatever the routine, each pour adds at most four components" {
  set_time_limit(120s)
  var rng = random.new(1)
  for _ in 0..100 {
    var routines = List<Routine>(), from: Place? = none
    for _ in 0..4 {
      var moves = List<Move>()
      for _ in 0..=rng.below(3) {
        into = Place.all[rng.below(Place.all.size)]
        moves.push(Move { from: if rng.below(5) == 0 { none } else { from }, into })
        from = into
      }

      routines.push(Routine { moves, turns: Turns.all[rng.below(Turns.all.size)] })
    }

    (pours, listed) = trace_routines(routines)
    expect listed <= 4 * pours
  }
}

// ## A plain model
// It goes forward, has no lots, and keeps every portion that differs from another in any way.

data Portion { filling: Int, first_day: Int?, days: Int, final_cask: Text, finish_days: Int }

fn Portion.arriving(self, vessel: Vessel, today: Date) -> Portion {
  :wood(cask_type) = material_of(vessel) else return self
  finish_days = if cask_type == @final_cask { @finish_days } else { 0 }
  Portion {
    ..self,
    first_day: @first_day else today.day_number(),
    final_cask: cask_type,
    finish_days,
  }
}

fn Portion.differs_only_in_days(self, other: Portion) -> Bool {
  self == Portion { ..other, days: @days, finish_days: @finish_days }
}

fn portion_of(component: Component) -> Portion {
  wood = component.journey.maturity.wood
  Portion {
    filling: component.filling,
    first_day: wood.map(each => Int(each.first_day.day_number())),
    days: wood?.days else 0,
    final_cask: wood?.final_cask else "",
    finish_days: wood?.finish_days else 0,
  }
}

type Days = Int where 0 <= it <= 400

type Action =
  | fill(Vessel)
  | mix(List<(Vessel, Bool)>, Vessel)
  | move(Vessel, Bool, Vessel)
  | drain(Vessel)

fn is_wood(vessel: Vessel) -> Bool { material_of(vessel) is :wood(_) }

fn mix_both(
  edit warehouse: Warehouse,
  edit model: List<Set<Portion>>,
  wanted: [(Vessel, Bool)],
  into: Vessel,
) {
  var sources = List<(Vessel, Bool)>()
  for (vessel, empties) in wanted {
    if vessel == into or model[Int(vessel)].is_empty() or sources.any(each => each.0 == vessel) {
      continue
    }

    sources.push((vessel, empties))
    for portion in model[Int(vessel)].keys() {
      model[Int(into)].add(portion.arriving(into, warehouse.today))
    }

    if empties { model[Int(vessel)] = Set() }
  }

  if not sources.is_empty() { warehouse.pour(into, sources) }
}

// A vessel has all of its new spirit under the latest filling.
fn merge_new_spirit(edit portions: Set<Portion>) {
  spirit = portions.keys().filter(each => each.first_day is none)
  latest = spirit.map(each => each.filling).max()
  portions.retain(each => each.first_day is not none or each.filling == latest)
}

fn compare_with_model(steps: List<(Action, Days)>, recipe: Set<Vessel>) {
  var warehouse = Warehouse {}, model = Vessel.all.map(_ => Set<Portion>())

  // Beginning with whisky in some vessels lets the first few steps mix it.
  opening: List<(Action, Days)> = [(:fill(:butt), 30), (:fill(:tank), 0), (:fill(:barrel), 7)]
  for (action, days) in opening + steps {
    match action {
      :fill(vessel) => {
        fresh = Portion {
          filling: warehouse.pours.size,
          first_day: none,
          days: 0,
          final_cask: "",
          finish_days: 0,
        }

        model[Int(vessel)].add(fresh.arriving(vessel, warehouse.today))
        warehouse.pour(vessel)
      }
      :mix(sources, into) => mix_both(edit warehouse, edit model, sources, into)
      :move(from, empties, into) => mix_both(edit warehouse, edit model, [(from, empties)], into)
      :drain(vessel) => if not model[Int(vessel)].is_empty() {
        model[Int(vessel)] = Set()
        warehouse.draw(vessel, true)
      }
    }

    for edit portions in model { merge_new_spirit(edit portions) }

    warehouse.wait(days)
    for vessel in Vessel.all.filter(each => is_wood(each)) {
      model[Int(vessel)] = Set.of(model[Int(vessel)].keys().map(each => Portion {
        ..each,
        days: each.days + days,
        finish_days: each.finish_days + days,
      }))
    }
  }

  sources = recipe.keys().filter(vessel => not model[Int(vessel)].is_empty())
  traced = warehouse.trace(sources)
  for is_ageing in [true, false] {
    real =
      sources.filter(each => is_wood(each) == is_ageing).flat_map(each => model[Int(each)].keys())
    kept = traced
      .filter(each => each.journey.maturity.is_ageing == is_ageing)
      .map(each => portion_of(each))
    expect kept.all(portion => real.has(portion))
    for portion in real {
      alike = kept.filter(each => each.differs_only_in_days(portion))
      expect alike.any(each => each.days <= portion.days)
      expect alike.any(each => each.finish_days <= portion.finish_days)
    }
  }

  // A component's periods run from its filling to today, with no gap.
  for component in traced {
    var day = warehouse.pours[component.filling].date
    for period in component.journey.periods() {
      expect period.from == day
      day = period.until
    }

    expect day == warehouse.today
  }
}

// The model's portions can double at each step, so it can't finish a much longer history.
type Steps = List<(Action, Days)> where it.size <= 64

test "tracing agrees with a plain model" (steps: Steps, recipe: Set<Vessel>) {
  compare_with_model(steps, recipe)
}

// Generated steps seldom mix the same filling by many different ways, so these do little else.
test "tracing agrees with a plain model when whisky goes round and round" {
  var rng = random.new(1)
  for _ in 0..300 {
    var steps = List<(Action, Days)>()
    for _ in 0..16 {
      (from, into) = (Vessel.all[rng.below(5)], Vessel.all[rng.below(5)])
      if rng.below(6) == 0 { steps.push((:fill(from), 0)) }
      steps.push((:move(from, rng.below(3) == 0, into), rng.below(5)))
    }

    compare_with_model(steps, Set.of([Vessel.all[rng.below(5)], Vessel.all[rng.below(5)]]))
  }
}

// Nor do they often mix several vats of new spirit before any of it is in wood.
test "tracing agrees with a plain model when new spirit goes from vat to vat" (seed: u64) {
  var rng = random.new(seed), steps = List<(Action, Days)>()
  for _ in 0..10 {
    var vats: List<Vessel> = [:tank, :jar, :vat]
    rng.shuffle(edit vats)
    sources = vats[1..].map(vat => (vat, rng.below(3) == 0))
    action: Action = match rng.below(4) {
      0 => :fill(vats[0])
      1 => :mix(sources, vats[0])
      2 => :mix([sources[0]], vats[0])
      else => :mix([sources[0]], :butt)
    }

    steps.push((action, rng.below(2)))
  }

  compare_with_model(steps, Set.of([Vessel.butt, :vat]))
}
