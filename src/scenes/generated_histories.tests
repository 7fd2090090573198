// Generated histories go through the routes and the database, and are compared with
// src/plain_ledger.tests after each step.
import json
import keys
import random
import time { Date }
import server/scenarios { Reply }
import /src/plain_ledger { Draw, Ledger, Movement, Portion, Stay, Vessel, today }
import /src/stock { Litres }
import /src/views { ComponentView }
import ./helpers {
  Made, amend_date, amend_seasoning, amend_vessel, assessment_of, cask_of, cask_type_of, changes_of,
  contents_of, glass, litres_in, loaded_for, manager, out_of_order_in, propose, refusal,
  seasonings_of, server_keys, source_of, steel, supportable_in, try_season, void, with_distillery,
}

with scenarios
with Keys, keys.KeyChecks = server_keys()

// `the_rest` takes a vessel's last litre without saying that it's emptied. A tenth is rounded up.
pub type Share =
  | a_litre
  | the_rest
  | a_tenth_and_empties
  | under_a_tenth_and_empties
  | a_litre_and_empties
  | too_much

pub type Action =
  | fill(Vessel)
  | transfer(Vessel, Share, into: Vessel)
  | mix(List<(Vessel, Share)>, into: Vessel)
  | withdraw(Vessel, Share)
  | void(Vessel, Back)
  | amend_date(Vessel, FarBack, Shift)
  | amend_vessel(Vessel, like: Vessel)
  | season(Vessel, CaskType)
  | amend_seasoning(Vessel, FarBack, is_new: Bool, CaskType)

pub type CaskType = sherry | bourbon

// How many of a vessel's movements, or its seasonings, come after the one that's meant.
pub type Back = Int where 0 <= it <= 1

pub type FarBack = Int where 0 <= it <= 3

// Those that match a Gap can put a movement on the day of its neighbor.
pub table Shift    | days: Int {
  unchanged        | 0
  a_day_earlier    | -1
  a_day_later      | 1
  a_season_earlier | -90
  a_season_later   | 90
  years_earlier    | -1096
  years_later      | 1096
}

pub table Gap | days: Int {
  same_day    | 0
  a_day       | 1
  a_season    | 90
  years       | 1096
  backdated   | -30
}

pub data Step { gap: Gap, action: Action }

type Steps = List<Step> where it.size <= 16

// ## Taking a step on the server and in the plain ledger

// The plain ledger's cask type is "" outside wood.
pub fn made_of(cask_type: Str) -> Made {
  if cask_type == "" { steel } else { cask_of(cask_type) }
}

fn draws_of(wanted: [(Vessel, Share)], into: Vessel?, ledger: Ledger) -> List<Draw> {
  var draws = List<Draw>()
  for (vessel, share) in wanted {
    if vessel == into or draws.any(draw => draw.vessel == vessel) { continue }

    held = plain_ledger.replay(ledger)[Int(vessel)].litres
    litres = match share {
      :a_litre | :a_litre_and_empties => 1
      :the_rest => max(held, 1)
      :a_tenth_and_empties => max(held.ceil_div(10), 1)
      :under_a_tenth_and_empties => max(held.ceil_div(10) - 1, 1)
      :too_much => held + 1
    }

    empties = share is :a_tenth_and_empties | :under_a_tenth_and_empties | :a_litre_and_empties
    draws.push(Draw { vessel, litres, empties })
  }

  draws
}

fn send(movement: Movement) -> Reply {
  var body = json.object().put("date", Date.from_day_number(movement.day))
  if movement.into is some(into) { body = body.put("into", into.code) }

  sources =
    movement.draws.map(draw => source_of(draw.vessel.code, Litres(draw.litres), draw.empties))
  if sources.size > 1 {
    return manager().post("/mixtures", body.put("sources", sources).finish())
  }

  body = body.put("litres", movement.litres)
  from = sources.first() else return manager().post("/fillings", body.finish())
  path = if movement.into is none { "/withdrawals" } else { "/transfers" }
  manager().post(path, body.put("from", from.vessel).put("empties", from.empties).finish())
}

fn record_in_both(edit ledger: Ledger, on: Int, wanted: [(Vessel, Share)], into: Vessel?) {
  draws = draws_of(wanted, into, ledger)
  litres = if draws.is_empty() { 100 } else { draws.sum(draw => draw.litres) }
  (cask_types, seasoned) = (ledger.cask_types, ledger.seasonings.map(each => Int(each.size)))
  movement = Movement { id: 0, day: on, draws, into, litres, cask_types, seasoned }

  (reply, faults) = (send(movement), plain_ledger.faults_of(movement, ledger))
  if faults.is_empty() {
    expect reply.status() == 201
    ledger.movements.push(Movement { ..movement, id: reply.int_at("id") })
  } else {
    expect reply.status() == 409 and faults.has(reply.text_at("code"))
  }
}

fn find_back(movements: [Movement], vessel: Vessel, back: Int) -> Size? {
  ids = movements.filter(each => each.touches(vessel)).map(each => each.id).reversed()
  movements.find_where(each => each.id == ids.get(back))
}

fn void_in_both(edit ledger: Ledger, vessel: Vessel, back: Back) {
  at = find_back(ledger.movements, vessel, back) else return
  reply = void(ledger.movements[at].id)
  if not plain_ledger.can_void(at, ledger.movements) {
    expect refusal(reply) == (409, "out_of_order")
    return
  }

  var voided = copy ledger
  _ = voided.movements.remove(at)
  keep_unless_reseasoned(edit ledger, voided, reply, 204)
}

fn keep_unless_reseasoned(edit ledger: Ledger, take changed: Ledger, reply: Reply, status: Int) {
  reseasoned = plain_ledger.reseasoned_while_full(changed)
  if reseasoned.is_empty() {
    expect reply.status() == status
    ledger = changed
  } else {
    expect refusal(reply) == (409, "reseasoned")
    expect reseasoned.any(each => each.code == reply.text_at("vessel"))
  }
}

fn amend_date_in_both(edit ledger: Ledger, vessel: Vessel, back: FarBack, shift: Shift) {
  at = find_back(ledger.movements, vessel, back) else return
  var amended = copy ledger.movements
  amended[at].day += shift.days

  reply = amend_date(amended[at].id, "{Date.from_day_number(amended[at].day)}")
  disordered = plain_ledger.out_of_order(amended)
  if not plain_ledger.is_possible_day(amended[at].day) {
    expect refusal(reply) == (400, "bad_date")
  } else if amended == ledger.movements {
    expect refusal(reply) == (409, "no_change")
  } else if disordered.is_empty() {
    expect reply.status() == 201
    ledger.movements = amended
  } else {
    expect disordered.any(each => each.code == out_of_order_in(reply))
  }
}

// It's amended to the cask type that `like` was registered with, or else to its own steel or glass.
fn amend_vessel_in_both(edit ledger: Ledger, vessel: Vessel, like: Vessel) {
  made = if like.cask_type == "" and vessel == :jar { glass } else { made_of(like.cask_type) }
  reply = amend_vessel(vessel.code, made)
  var amended = copy ledger
  amended.cask_types[Int(vessel)] = like.cask_type
  for edit movement in amended.movements {
    if movement.touches(vessel) { movement.cask_types[Int(vessel)] = like.cask_type }
    movement.seasoned[Int(vessel)] = 0
  }

  amended.seasonings[Int(vessel)].clear()
  if like.cask_type != "" and not ledger.seasonings[Int(vessel)].is_empty() {
    expect refusal(reply) == (409, "reseasoned")
  } else if amended == ledger {
    expect refusal(reply) == (409, "no_change")
  } else {
    expect reply.status() == 201
    ledger = amended
  }
}

fn season_in_both(edit ledger: Ledger, vessel: Vessel, cask_type: Str) {
  reply = try_season(vessel.code, cask_type)
  if plain_ledger.seasoning_fault(vessel, cask_type, ledger) is some(fault) {
    expect refusal(reply) == (409, fault)
  } else {
    expect reply.status() == 201
    ledger.season(vessel, cask_type)
  }
}

fn amend_seasoning_in_both(
  edit ledger: Ledger,
  vessel: Vessel,
  back: FarBack,
  is_new: Bool,
  cask_type: Str,
) {
  listed = seasonings_of(vessel.code)
  at = Size.of(listed.size - 1 - back) else return
  (field, seasoned, was) = if is_new {
    ("new_cask_type", at + 1, listed[at].new_cask_type)
  } else {
    ("old_cask_type", at, listed[at].old_cask_type)
  }

  reply = amend_seasoning(listed[at].id, field, cask_type)
  if was == cask_type {
    expect refusal(reply) == (409, "no_change")
    return
  }

  var amended = copy ledger
  amended.retype(vessel, seasoned, cask_type)
  keep_unless_reseasoned(edit ledger, amended, reply, 201)
}

// ## Comparing them

// Returns the model's form of a component, once its figures are seen to follow from its periods.
pub fn checked_portion(view: ComponentView, on: Int = today) -> Portion {
  stays = view.periods.map(period => Stay {
    vessel: period.vessel.map(
      code => Vessel.from_name(code.lower_ascii()) else panic("there are no other vessels")
    ),
    cask_type: period.cask_type else "",
    from: period.from.day_number(),
  })

  portion = Portion { filling: view.filling, stays }
  wood = portion.wood_time(on)
  expect (view.age, view.days_in_wood) == (wood.age(), wood.days)
  expect (view.final_cask, view.finish_days) == (wood.final_cask, wood.finish_days)
  portion
}

fn compare_vessels(ledger: Ledger) {
  for at, held in plain_ledger.replay(ledger) {
    code = Vessel.all[at].code
    expect litres_in(code) == "{held.litres}.000"
    if not ledger.seasonings[at].is_empty() {
      expect cask_type_of(code) == ledger.cask_types[at]
      expect changes_of(code)
        == ledger.seasonings[at].map(each => "{each.old_cask_type} to {each.new_cask_type}")
    }

    shown = contents_of(code)
    if held.litres == 0 {
      expect refusal(shown) == (409, "not_enough")
      continue
    }

    expect loaded_for(code) == held.poured_by.keys().sorted()
    views = json.decode<List<ComponentView>>(shown.json_at("components"))
    listed = views.map(view => checked_portion(view))
    expect listed.all(portion => held.portions.has(portion))
    expect held.portions.all(portion => portion.is_covered_by(listed))
    expect supportable_in(shown) == plain_ledger.supportable(held.portions, today)
  }
}

pub fn age_on(on: Int, portions: [Portion]) -> Int {
  (age, _) = plain_ledger.supportable(portions, on) else return 0
  age
}

// The recipe takes all that these vessels hold, and claims a year more than it has today.
fn compare_recipe(ledger: Ledger, wanted: [Vessel]) {
  held = plain_ledger.replay(ledger)
  used = wanted.filter(vessel => held[Int(vessel)].litres > 0)
  portions = used.flat_map(vessel => held[Int(vessel)].portions)
  if used.is_empty() { return }

  age = age_on(today, portions) + 1
  sources = used.map(vessel => source_of(vessel.code, Litres(held[Int(vessel)].litres)))
  recipe = json.object().put("name", "All").put("bottling_on", "2027-03-01").put("age", age)
  assessed = assessment_of(propose(recipe.put("sources", sources).finish()))
  expect supportable_in(assessed) == plain_ledger.supportable(portions, today)
  expect assessed.json_at("qualifies") == "false"

  blamed = checked_portion(json.decode<ComponentView>(assessed.json_at("held_back_by.0.component")))
  expect portions.has(blamed)
  if json.decode<Date?>(assessed.json_at("earliest_date")) is some(earliest) {
    expect age_on(earliest.day_number(), portions) >= age
    expect age_on(earliest.day_number() - 1, [blamed]) < age
  } else {
    expect age_on(today + 100_000, [blamed]) < age
  }
}

// Records the history and compares it, and then goes on with `scene`.
pub fn with_history(steps: [Step], scene: fn(Ledger)) {
  // The history's latest day is today, so that its last steps leave whisky young or unfinished.
  offsets = List.filled_by(steps.size, at => steps[..at + 1].sum(step => step.gap.days))
  first_day = today - (offsets.max() else 0)

  with_distillery(() => {
    var ledger = Ledger()
    for at, step in steps {
      on = first_day + offsets[at]
      match step.action {
        :fill(into) => record_in_both(edit ledger, on, [], into)
        :transfer(from, share, into) => record_in_both(edit ledger, on, [(from, share)], into)
        :mix(sources, into) => record_in_both(edit ledger, on, sources, into)
        :withdraw(from, share) => record_in_both(edit ledger, on, [(from, share)], none)
        :void(vessel, back) => void_in_both(edit ledger, vessel, back)
        :amend_date(vessel, back, shift) => amend_date_in_both(edit ledger, vessel, back, shift)
        :amend_vessel(vessel, like) => amend_vessel_in_both(edit ledger, vessel, like)
        :season(vessel, cask_type) => season_in_both(edit ledger, vessel, cask_type.name)
        :amend_seasoning(vessel, back, is_new, cask_type) =>
          amend_seasoning_in_both(edit ledger, vessel, back, is_new, cask_type.name)
      }

      compare_vessels(ledger)
    }

    compare_recipe(ledger, Vessel.all)
    compare_recipe(ledger, [:butt, :hogshead])
    scene(ledger)
  })
}

fn compare_with_plain_ledger(steps: [Step]) {
  with_history(steps, _ => {})
}

// ## Histories

pub fn years_apart(actions: [Action]) -> List<Step> {
  actions.map(action => Step { gap: :years, action })
}

test "the server agrees with a plain ledger" (steps: Steps) {
  set_time_limit(5m)
  compare_with_plain_ledger(years_apart([:fill(:butt), :fill(:barrel), :fill(:tank)]) + steps)
}

test "the server agrees with a plain ledger when a vessel is drained to zero and refilled" {
  compare_with_plain_ledger(years_apart([
    :fill(:butt),
    :transfer(:butt, :a_litre, :tank),
    :withdraw(:butt, :the_rest),
    :fill(:butt),
    :transfer(:butt, :a_litre, :jar),
    :transfer(:tank, :the_rest, :butt),
    :fill(:tank),
  ]))
}

test "the server agrees with a plain ledger when a voided lot's number is used again" {
  compare_with_plain_ledger(years_apart([
    :fill(:butt),
    :fill(:barrel),
    :transfer(:barrel, :the_rest, :hogshead),
    :void(:hogshead, 0),
    :transfer(:butt, :a_litre, :hogshead),
    :fill(:hogshead),
    :void(:hogshead, 0),
    :transfer(:hogshead, :the_rest, :tank),
  ]))
}

test "the server agrees with a plain ledger as a date is amended up to its neighbors, and past" {
  history: List<Action> = [
    :fill(:butt),
    :fill(:barrel),
    :withdraw(:butt, :a_litre),
    :void(:butt, 0),
    :mix([(:butt, :a_litre), (:barrel, :a_litre)], :tank),
    :transfer(:tank, :a_litre, :butt),
    :withdraw(:butt, :a_litre),
  ]

  nudge = Action.amend_date(:butt, each(0..4), each(Shift.a_day_earlier, Shift.a_day_later))
  compare_with_plain_ledger(
    history.map(action => Step { gap: :a_day, action })
      + List.filled(5, Step { gap: :same_day, action: nudge })
  )
}

// Generated steps are few, and many are refused. Most of these are accepted.
pub fn busy_history(edit rng: random.Rng, size: Int) -> List<Step> {
  var steps = List<Step>()
  for _ in 0..size {
    var order = copy Vessel.all[..]
    rng.shuffle(edit order)
    sources = order[1..3].map(vessel => (vessel, Share.all[rng.below(2) * rng.below(3)]))
    action: Action = match rng.below(10) {
      0..=2 => :fill(order[0])
      3..=5 => :transfer(sources[0].0, sources[0].1, order[0])
      6..=7 => :mix(sources, order[0])
      8 => :withdraw(order[0], :the_rest)
      else => :void(order[0], 0)
    }

    steps.push(Step { gap: Gap.all[rng.below(Gap.all.size)], action })
  }

  steps
}

test "the server agrees with a plain ledger over a long history" {
  set_time_limit(5m)
  var rng = random.new(each(1, 2, 3, 4))
  compare_with_plain_ledger(busy_history(edit rng, 60))
}

test "the server agrees with a plain ledger as a long history is amended, and goes on" {
  set_time_limit(5m)
  var rng = random.new(each(5, 6, 7))
  var steps = busy_history(edit rng, 20)
  for step in busy_history(edit rng, 10) {
    picked = List.filled_by(3, _ => Vessel.all[rng.below(Vessel.all.size)])
    actions: List<Action> = [
      :amend_vessel(picked[0], picked[1]),
      :amend_date(picked[1], rng.below(4), Shift.all[rng.below(Shift.all.size)]),
      :amend_date(picked[2], rng.below(4), Shift.all[rng.below(Shift.all.size)]),
    ]

    steps.append(actions.map(action => Step { gap: :same_day, action }))
    steps.push(step)
  }

  compare_with_plain_ledger(steps)
}

test "the server agrees with a plain ledger as a cask's seasonings and lots are taken back" {
  lot: List<Action> = [:fill(:butt), :transfer(:butt, :the_rest, :tank)]
  voids: List<Action> = [:void(:butt, 0), :void(:butt, 0)]
  to_bourbon: List<Action> = [:season(:butt, :bourbon)]
  to_sherry: List<Action> = [:season(:butt, :sherry)]
  compare_with_plain_ledger(
    years_apart(
      lot
        + lot
        + to_bourbon
        + lot
        + voids
        + voids
        + to_sherry
        + voids
        + to_bourbon
        + lot
        + to_sherry
        + lot
    )
  )
}

// Two casks are emptied into each other and a tank, so they're often empty, unlike in
// `busy_history`.
test "the server agrees with a plain ledger as casks are emptied and re-seasoned over and over" {
  set_time_limit(5m)
  var rng = random.new(each(8, 9, 10)), steps = years_apart([:fill(:tank)])
  for _ in 0..15 {
    var casks: List<Vessel> = [:butt, :barrel], types = copy CaskType.all[..]
    rng.shuffle(edit casks)
    rng.shuffle(edit types)
    var actions: List<Action> = [
      :transfer(:tank, :a_litre, casks[0]),
      :transfer(casks[0], :the_rest, [casks[1], :tank][rng.below(2)]),
      :season(casks[0], types[0]),
    ]

    for _ in 0..rng.below(4) {
      actions.push(match rng.below(5) {
        0..=1 => :void(casks[0], 0)
        2..=3 => :season(casks[0], types[1])
        else => :amend_vessel(casks[0], casks[rng.below(2)])
      })
    }

    // Only a cask that has been amended to steel loses its seasonings, and can be amended to wood.
    if rng.below(4) == 0 {
      actions.append([:amend_vessel(casks[0], :tank), :amend_vessel(casks[0], casks[1])])
    }

    gap = Gap.all[rng.below(3)]
    steps.append(actions.map(action => Step { gap, action }))
  }

  compare_with_plain_ledger(steps)
}

// A cask is often seasoned away from its type and back, so that its emptying can be voided.
test "the server agrees with a plain ledger as a cask's seasonings are amended" {
  set_time_limit(5m)
  var rng = random.new(each(11..17)), actions = List<Action>()
  for _ in 0..25 {
    cask_type = CaskType.all[rng.below(2)]
    emptying: List<Action> = [:fill(:butt), :transfer(:butt, :the_rest, :tank)]
    actions.append(match rng.below(8) {
      0..=1 => emptying + [Action.season(:butt, cask_type)]
      2 => [:season(:butt, :bourbon), :season(:butt, :sherry), :void(:butt, 0)]
      3 => [:transfer(:butt, :the_rest, :jar)]
      4 => [:void(:butt, 0), :void(:butt, 0)]
      else => [:amend_seasoning(:butt, rng.below(4), rng.below(2) == 0, cask_type)]
    })
  }

  compare_with_plain_ledger(actions.map(action => Step { gap: :a_season, action }))
}
