// Generated plans are compared with src/plain_ledger.tests, and with carrying them out.
import json
import keys
import random
import time { Date }
import server/scenarios { Reply, day, move_clock }
import /src/dates
import /src/plain_ledger { Held, Plan, Vessel, today }
import /src/views { ComponentView }
import ./generated_histories {
  Step, age_on, busy_history, checked_portion, made_of, with_history, years_apart,
}
import ./helpers {
  assessment_of, contents_of, move_to, propose, recipe_of, register, server_keys, source_of, steel,
  supportable_in, transfer, try_mix, verdict_in,
}

with scenarios
with Keys, keys.KeyChecks = server_keys()

data Proposal { sources: List<Vessel>, plan: Plan, age: Int, final_cask: Text?, on: Int }

fn date_text(day_number: Int) -> Text { "{Date.from_day_number(day_number)}" }

// Its first moves may be overdue by as much as 30 days. Its label is about what it could claim.
fn draw_proposal(edit rng: random.Rng, held: [Held]) -> Proposal {
  var full = Vessel.all.filter(vessel => held[Int(vessel)].litres > 0)
  rng.shuffle(edit full)
  sources = copy full[..=rng.below(full.size)]

  gaps = [0, 0, 1, 29, 90, 1096]
  var moves = List<plain_ledger.Move>(), last_day = today - 30
  for _ in 0..rng.below(5) {
    last_day += gaps[rng.below(gaps.size)]
    var named = List<Vessel>()
    for source in sources {
      if rng.below(3) == 0 { named.push(source) }
    }

    cask_type = Vessel.all[rng.below(Vessel.all.size)].cask_type
    moves.push(plain_ledger.Move { day: last_day, cask_type, sources: named })
  }

  plan = Plan { moves, rest_days: gaps[rng.below(gaps.size)] }
  on = plan.ready_day() + gaps[rng.below(gaps.size)]
  age = max(age_on(on, plan.bottled(sources, held, on)), 3) + rng.below(2)
  final_casks: List<Text?> = [none, "sherry", "bourbon"]
  Proposal { sources, plan, age, final_cask: final_casks[rng.below(3)], on }
}

// It's proposed 30 days before today, and takes a litre from each source.
fn Proposal.assess(self) -> Reply {
  moves = @plan.moves.map(move => {
    named = move.sources.map(source => "{source.code}")
    move_to(
      made_of(move.cask_type),
      date_text(move.day),
      if named.is_empty() { none } else { named },
    )
  })

  codes = @sources.map(source => source.code)
  recipe = recipe_of(codes, @age, @final_cask, date_text(@on), moves, @plan.rest_days, litres: 1)
  move_clock(day * -30)
  id = propose(recipe)
  move_clock(day * 30)
  assessment_of(id)
}

fn Proposal.is_true_on(self, on: Int, held: [Held]) -> Bool {
  (age, final_cask) =
    plain_ledger.supportable(@plan.bottled(@sources, held, on), on) else return false
  age >= @age and (@final_cask is none or @final_cask == final_cask)
}

fn compare_plan(proposal: Proposal, held: [Held]) {
  Proposal { sources, plan, on, .. } = proposal
  (reply, portions) = (proposal.assess(), plan.bottled(sources, held, on))
  (reasons, earliest) = verdict_in(reply)
  expect reasons.is_empty() == proposal.is_true_on(on, held)
  expect supportable_in(reply) == plain_ledger.supportable(portions, on)

  youngest = json.decode<ComponentView>(reply.json_at("youngest"))
  expect portions.has(checked_portion(youngest, on))
  expect (youngest.age, youngest.days_in_wood)
    == portions.map(portion => portion.wood_time(on)).map(wood => (wood.age(), wood.days)).min()

  for at, reason in reasons {
    blamed =
      checked_portion(json.decode<ComponentView>(reply.json_at("held_back_by.{at}.component")), on)
    before_rest = blamed.stays[blamed.stays.size - if plan.rest_days > 0 { 2 } else { 1 }]
    expect portions.has(blamed)
    expect reason == "wrong_cask_type"
      or (reason == "outside_wood") == (before_rest.cask_type == "")
  }

  ready = plan.ready_day()
  first = earliest.map(text => Int(dates.date(text).day_number())) else today + 100_000
  expect first >= ready
  for bottled_on in [ready, first - 1].filter(each => ready <= each < first) {
    expect not proposal.is_true_on(bottled_on, held)
  }

  if earliest is not none {
    expect [0, 1, 10_000].all(later => proposal.is_true_on(first + later, held))
  }
}

// It begins by sharing one filling among four vessels.
fn history_to_plan_from(edit rng: random.Rng) -> List<Step> {
  years_apart([
    :fill(:butt),
    :transfer(:butt, :a_litre, :hogshead),
    :transfer(:butt, :a_litre, :barrel),
    :transfer(:butt, :a_litre, :jar),
  ]) + busy_history(edit rng, rng.below(12))
}

test "planned recipes agree with a plain ledger" {
  set_time_limit(5m)
  var rng = random.new(each(0..6))
  with_history(history_to_plan_from(edit rng), ledger => {
    held = plain_ledger.replay(ledger)
    for _ in 0..50 { compare_plan(draw_proposal(edit rng, held), held) }
  })
}

// Records the plan's moves and its rest, each into new vessels, and returns the last of those.
fn Proposal.record(self) -> Text {
  var places: List<Text> = @sources.map(source => "{source.code}")
  for step, move in @plan.moves {
    for at, source in @sources {
      if not move.sources.is_empty() and not move.sources.has(source) { continue }

      into = "{source.code}-{step}"
      register([(into, made_of(move.cask_type))])
      _ = transfer(date_text(max(move.day, today)), places[at], into, 1)
      places[at] = into
    }
  }

  register([("REST", steel)])
  sources = places.map(vessel => source_of(vessel, 1))
  expect try_mix(date_text(@on - @plan.rest_days), sources, "REST").status() == 201
  "REST"
}

test "a plan forecasts just what carrying it out and recording it gives" {
  set_time_limit(5m)
  var rng = random.new(each(0..12))
  with_history(history_to_plan_from(edit rng), ledger => {
    proposal = draw_proposal(edit rng, plain_ledger.replay(ledger))
    forecast = proposal.assess()

    move_clock(day * (proposal.on - today))
    bottled = contents_of(proposal.record())
    for field in ["on", "supportable", "youngest.age", "youngest.days_in_wood"] {
      expect forecast.json_at(field) == bottled.json_at(field)
    }
  })
}
