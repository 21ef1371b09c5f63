// Confirms that no valid plan costs less than a given amount, before the report says so. It goes
// through the choices of editions again, but only dismisses one by a floor that's proved. The draft
// just suggests the rents, so a mistake there can't get a dearer plan confirmed.
part proofs/cheapest

import ./cases { Cases }
import ./district { District }
import ./draft { Draft }
import ./exhaustive
import ./floor
import ./plan { Delivery }
import ./rules
import ./trips

// Goes through the cases that the search for trips did. They're only a suggestion too.
pub fn confirm_cases(district: District, suggested: Cases, cost: Int) -> Bool {
  claim if result { rules.no_plan_costs_less(district, cost) }

  :split(from, to, unmade, paid) = suggested else return confirm(
    district,
    draft.of(district, district.classes.map(class => class.accepts[0])),
    cost,
  )

  if not (from < to < district.schools.size) { return false }
  unmade_case = cases.without_trip(district, from, to)
  paid_case = cases.with_free_trip(district, from, to)
  prove every plan: List<Delivery> {
    if rules.is_valid(district, plan) {
      rules.is_valid(unmade_case, plan)
        and rules.is_valid(paid_case, plan)
        and (rules.cost(district, plan) == rules.cost(unmade_case, plan)
          or rules.cost(district, plan)
            == rules.cost(paid_case, plan) + rules.trip_charge(district, from, to))
    }
  } by {
    both_cases_cover(district, unmade_case, paid_case, from, to, plan)
  }

  confirm_cases(unmade_case, unmade, cost)
    and confirm_cases(paid_case, paid, cost - trips.charge(district, from, to))
}

// Confirms it even if trips cost nothing. The draft has to be complete.
pub fn confirm(district: District, take draft: Draft, cost: Int) -> Bool {
  claim if result { rules.no_plan_costs_less(district, cost) }

  open = exhaustive.branching_order(district)
  for class in open { draft.choose(class, none) }
  rules_out(district, List.filled(district.classes.size, none), cost, edit draft, open)
}

// Returns true only if every valid plan with these choices costs at least `cost`.
fn rules_out(
  district: District,
  choices: [Size?],
  cost: Int,
  edit draft: Draft,
  open: [Size],
) -> Bool {
  proved require choices.size == district.classes.size
  claim if result { floor.holds(district, choices, cost) }

  if floor.reaches(district, choices, draft.rents(), cost) { return true }
  class = open.first() else return false
  accepts = district.classes[class].accepts
  for edition in accepts {
    var narrowed = copy choices
    narrowed[class] = edition
    draft.choose(class, edition)
    if not rules_out(district, narrowed, cost, edit draft, open[1..]) { return false }
  }

  proof one_edition_is_chosen(district, choices, class, cost)
  draft.choose(class, none)
  true
}

// A valid plan gives the class a single edition that it accepts, so those cases cover every plan.
proof fn one_edition_is_chosen(district: District, choices: [Size?], class: Size, cost: Int) {
  require class < district.classes.size, choices.size == district.classes.size
  require every edition in district.classes[class].accepts {
    floor.holds(district, choices.with_item_at(class, edition), cost)
  }

  claim floor.holds(district, choices, cost)

  prove every plan: List<Delivery> {
    if floor.follows(district, plan, choices) { rules.cost_by_copy(district, plan) >= cost }
  } by {
    prove rules.copies_for(plan, class) > 0
  }
}
