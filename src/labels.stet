// The labeling rules: what a mixture's label may claim. A component's share never matters, so a
// mixture is just the maturities of its components, as they would be bottled on its ready date.
// That's today, unless it has a plan.
import json { Json }
import ./age
import ./journey { Maturity }

pub type MinimumAge = Int where it >= 3  // The law's, for Scotch.
pub type StatedAge = Int where it >= 1
pub type FinishDays = Int where it >= 1

pub data Rules is Json { minimum_age: MinimumAge, finish_days: Map<Text, FinishDays> }

// A label may leave out either claim.
pub data Label { age: StatedAge?, final_cask: Text? }
pub Label is Json { writes_null = true }

// ## What makes a label true
// Each of these is about the day that is `ahead` days from the ready date.

pub spec fn is_true(label: Label, mixture: [Maturity], rules: Rules, ahead: Int) -> Bool {
  every component in mixture {
    age_of(component, ahead) >= rules.minimum_age
      and if label.age is some(years) { age_of(component, ahead) >= years }
      and if label.final_cask is some(cask_type) { is_finished(component, cask_type, rules, ahead) }
  }
}

pub spec fn age_of(component: Maturity, ahead: Int) -> Int {
  wood = component.wood else return 0
  age.years_of(wood.first_day, days_of(component, ahead))
}

pub spec fn days_of(component: Maturity, ahead: Int) -> Int {
  wood = component.wood else return 0
  wood.days + if component.is_ageing { ahead } else { 0 }
}

pub spec fn is_finished(component: Maturity, cask_type: Text, rules: Rules, ahead: Int) -> Bool {
  wood = component.wood else return false
  needed = rules.finish_days.get(cask_type) else return false
  wood.final_cask == cask_type
    and wood.finish_days + (if component.is_ageing { ahead } else { 0 }) >= needed
}

// ## What can be claimed

// Returns a component's maturity as it will be in `ahead` days.
pub fn forecast(component: Maturity, ahead: Size) -> Maturity {
  var later = component
  if later.is_ageing and edit later.wood is some(wood) {
    wood.days += ahead
    wood.finish_days += ahead
  }

  later
}

pub fn component_age(component: Maturity, ahead: Size) -> Int {
  claim result == age_of(component, ahead)

  wood = forecast(component, ahead).wood else return 0
  age.whole_years(wood.first_day, wood.days)
}

fn component_days(component: Maturity, ahead: Size) -> Int {
  claim result == days_of(component, ahead)

  forecast(component, ahead).wood?.days else 0
}

// Returns the position of the youngest component. Of those with the same age in years, it's the
// first with the fewest days.
pub fn find_youngest(mixture: [Maturity], ahead: Size) -> Size {
  require not mixture.is_empty()
  claim result < mixture.size
  claim every component in mixture { age_of(mixture[result], ahead) <= age_of(component, ahead) }
  claim every component in mixture {
    if age_of(mixture[result], ahead) == age_of(component, ahead) {
      days_of(mixture[result], ahead) <= days_of(component, ahead)
    }
  }

  var youngest = 0
  for at, component in mixture {
    so_far = (component_age(mixture[youngest], ahead), component_days(mixture[youngest], ahead))
    if (component_age(component, ahead), component_days(component, ahead)) < so_far {
      youngest = at
    }
  }

  youngest
}

fn has_finish(component: Maturity, cask_type: Text, rules: Rules, ahead: Size) -> Bool {
  claim result == is_finished(component, cask_type, rules, ahead)

  wood = forecast(component, ahead).wood else return false
  needed = rules.finish_days.get(cask_type) else return false
  wood.final_cask == cask_type and wood.finish_days >= needed
}

// Returns the label that claims the most, or none if the mixture is too young to be bottled at all.
pub fn best_label(mixture: [Maturity], rules: Rules, ahead: Size) -> Label? {
  require not mixture.is_empty()
  claim if result is some(best) { is_true(best, mixture, rules, ahead) }

  // The age is the youngest component's.
  claim if result is some(best) {
    best.age is some(years) and any component in mixture { age_of(component, ahead) == years }
  }

  // Nothing that could truly be claimed is held back.
  claim every label: Label {
    if is_true(label, mixture, rules, ahead) {
      result is some(best) and (label.final_cask is none or label.final_cask == best.final_cask)
    }
  }

  youngest = mixture[find_youngest(mixture, ahead)]
  years = component_age(youngest, ahead)
  if years < rules.minimum_age { return none }

  cask_type = (try youngest.wood).final_cask
  is_shared = mixture.all(component => has_finish(component, cask_type, rules, ahead))
  Label { age: years, final_cask: if is_shared { cask_type } else { none } }
}
