// When a mixture will be able to carry a label, and which component it's waiting for.
//
// `ready` is the first day on which it could be bottled, and the maturities are those that it would
// be bottled with on that day.
import json { Json }
import time { Date }
import ./age
import ./journey { Maturity }
import ./labels { Label, Rules, StatedAge, age_of, is_finished, is_true }

// Something that a label asks of every component.
pub type Need = age(years: StatedAge) | final_cask(cask_type: Text)

pub spec fn meets(component: Maturity, need: Need, rules: Rules, ahead: Int) -> Bool {
  match need {
    :age(years) => age_of(component, ahead) >= years
    :final_cask(cask_type) => is_finished(component, cask_type, rules, ahead)
  }
}

pub spec fn all_meet(mixture: [Maturity], need: Need, rules: Rules, ahead: Int) -> Bool {
  every component in mixture { meets(component, need, rules, ahead) }
}

// Whether the whole mixture meets `need` on any day that this component does.
pub spec fn is_slowest(component: Maturity, mixture: [Maturity], need: Need, rules: Rules) -> Bool {
  every ahead: Int {
    if ahead >= 0 and meets(component, need, rules, ahead) { all_meet(mixture, need, rules, ahead) }
  }
}

// A wait is a number of days from `ready`, or none if it will never end.
spec fn is_over(wait: Int?, ahead: Int) -> Bool { wait is some(days) and ahead >= days }

fn age_needed(label: Label, rules: Rules) -> Need {
  :age(max(label.age else rules.minimum_age, rules.minimum_age))
}

fn needs_of(label: Label, rules: Rules) -> List<Need> {
  var needs: List<Need> = [age_needed(label, rules)]
  if label.final_cask is some(cask_type) { needs.push(:final_cask(cask_type)) }
  needs
}

fn wait_for(component: Maturity, need: Need, rules: Rules) -> Int? {
  claim if result is some(days) { days >= 0 }
  claim every ahead: Int {
    if ahead >= 0 {
      meets(component, need, rules, ahead) == is_over(result, ahead)
    }
  }

  wood = try component.wood
  missing = match need {
    :age(years) => (try age.days_to_reach(wood.first_day, years)) - wood.days
    :final_cask(cask_type) => {
      if wood.final_cask != cask_type { return none }
      (try rules.finish_days.get(cask_type)) - wood.finish_days
    }
  }

  if missing <= 0 { 0 } else if component.is_ageing { missing } else { none }
}

fn is_longer(wait: Int?, than: Int?) -> Bool {
  other = than else return false
  days = wait else return true
  days > other
}

// Returns the position of the component that will be last to meet `need`, or the first of several.
fn find_slowest(mixture: [Maturity], need: Need, rules: Rules) -> Size {
  require not mixture.is_empty()
  claim result < mixture.size
  claim is_slowest(mixture[result], mixture, need, rules)

  var slowest = 0
  for at, component in mixture {
    so_far = wait_for(mixture[slowest], need, rules)
    if is_longer(wait_for(component, need, rules), than: so_far) { slowest = at }
  }

  slowest
}

// Returns the first date from `ready` on which the label is true, or none if waiting won't make it
// so.
pub fn earliest_date(label: Label, mixture: [Maturity], rules: Rules, ready: Date) -> Date? {
  require not mixture.is_empty()
  claim if result is some(earliest) { earliest >= ready }
  claim every date: Date {
    if date >= ready {
      is_true(label, mixture, rules, time.epoch_day(date) - time.epoch_day(ready))
        == (result is some(earliest) and date >= earliest)
    }
  }

  prove every date: Date { time.epoch_day(date) <= 2_932_896 } by {
    time.epoch_day_round_trip(date)
  }

  ready.plus_days(try wait_for_label(label, mixture, rules))
}

fn wait_for_label(label: Label, mixture: [Maturity], rules: Rules) -> Int? {
  require not mixture.is_empty()
  claim if result is some(days) { days >= 0 }
  claim every ahead: Int {
    if ahead >= 0 {
      is_true(label, mixture, rules, ahead) == is_over(result, ahead)
    }
  }

  for_age = try wait_for_all(mixture, age_needed(label, rules), rules)
  cask_type = label.final_cask else return for_age
  max(for_age, try wait_for_all(mixture, :final_cask(cask_type), rules))
}

fn wait_for_all(mixture: [Maturity], need: Need, rules: Rules) -> Int? {
  require not mixture.is_empty()
  claim if result is some(days) { days >= 0 }
  claim every ahead: Int {
    if ahead >= 0 {
      all_meet(mixture, need, rules, ahead) == is_over(result, ahead)
    }
  }

  wait_for(mixture[find_slowest(mixture, need, rules)], need, rules)
}

// A need that isn't met on the day of bottling, and the position of the component that's last to
// meet it.
pub data Holdup { need: Need, component: Size, reason: Reason, qualifies_on: Date? }

// Waiting only cures the first two.
pub type Reason = too_young | finish_too_short | wrong_cask_type | outside_wood
pub Reason is Json

// What each reason tells a blender about a component that falls short. Only one is ever true.
pub spec fn is_reason(reason: Reason, component: Maturity, need: Need) -> Bool {
  is_in_cask = component.is_ageing and component.wood is not none
  is_wrong_type =
    need is :final_cask(wanted) and component.wood is some(wood) and wood.final_cask != wanted

  match reason {
    :too_young => need is :age(_) and is_in_cask
    :finish_too_short => need is :final_cask(_) and is_in_cask and not is_wrong_type
    :wrong_cask_type => is_wrong_type
    :outside_wood => not is_in_cask and not is_wrong_type
  }
}

fn reason_for(component: Maturity, need: Need) -> Reason {
  claim is_reason(result, component, need)

  wood = component.wood else return :outside_wood
  match need {
    :final_cask(cask_type) if wood.final_cask != cask_type => :wrong_cask_type
    _ if not component.is_ageing => :outside_wood
    :final_cask(_) => :finish_too_short
    :age(_) => :too_young
  }
}

// Whether, from `ready` on, the component meets `need` on `first` and every later date, and on no
// other.
pub spec fn is_first_date(
  first: Date?,
  component: Maturity,
  need: Need,
  rules: Rules,
  ready: Date,
) -> Bool {
  opaque
  every date: Date {
    if date >= ready {
      meets(component, need, rules, time.epoch_day(date) - time.epoch_day(ready))
        == (first is some(day) and date >= day)
    }
  }
}

fn date_for(component: Maturity, need: Need, rules: Rules, ready: Date) -> Date? {
  claim is_first_date(result, component, need, rules, ready)

  prove every date: Date { time.epoch_day(date) <= 2_932_896 } by {
    time.epoch_day_round_trip(date)
  }

  ready.plus_days(try wait_for(component, need, rules))
}

// Returns what keeps the label from being true in `ahead` days.
pub fn holdups(
  label: Label,
  mixture: [Maturity],
  rules: Rules,
  ready: Date,
  ahead: Size,
) -> List<Holdup> {
  require not mixture.is_empty()
  claim result.is_empty() == is_true(label, mixture, rules, ahead)

  // Each claim that falls short is listed, once.
  claim result.count(holdup => holdup.need is :age(_))
    == if is_true(Label { ..label, final_cask: none }, mixture, rules, ahead) { 0 } else { 1 }
  claim result.count(holdup => holdup.need is :final_cask(_))
    == if label.final_cask is some(wanted)
        and not all_meet(mixture, :final_cask(wanted), rules, ahead) {
          1
        } else {
          0
        }

  claim every holdup in result {
    match holdup.need {
      :age(years) => years == max(rules.minimum_age, label.age else 0)
      :final_cask(cask_type) => label.final_cask == cask_type
    }
  }

  // The component that's blamed does fall short, and no other falls short for longer.
  claim every holdup in result {
    holdup.component < mixture.size
      and not meets(mixture[holdup.component], holdup.need, rules, ahead)
      and is_slowest(mixture[holdup.component], mixture, holdup.need, rules)
  }

  claim every holdup in result {
    is_first_date(holdup.qualifies_on, mixture[holdup.component], holdup.need, rules, ready)
  }

  claim every holdup in result {
    is_reason(holdup.reason, mixture[holdup.component], holdup.need)
  }

  // A blender is never told to move whisky that only needs time.
  claim every holdup in result {
    if holdup.reason is :wrong_cask_type | :outside_wood { holdup.qualifies_on is none }
  }

  var found = List<Holdup>()
  for need in needs_of(label, rules) {
    component = find_slowest(mixture, need, rules)
    wait = wait_for(mixture[component], need, rules)
    if not is_longer(wait, than: ahead) { continue }

    qualifies_on = date_for(mixture[component], need, rules, ready)
    found.push(Holdup {
      need,
      component,
      reason: reason_for(mixture[component], need),
      qualifies_on,
    })
  }

  found
}
