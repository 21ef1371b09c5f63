// Improves a choice of editions by simulated annealing. It tries small changes at random, and at
// first keeps some that make things worse, since a better plan often lies behind a worse one.
import random
import ./choices { Choices }
import ./district { District }
import ./supply

// One class takes another edition, or two classes trade theirs. When an edition is scarce, only a
// trade avoids buying a whole set.
pub type Move = change(class: Size, edition: Size) | trade(Size, Size)

// What picking a move is counted as, in the units of Choices.work.
pub const work_per_move = 100

// Replaces the choices with the lightest that are found within `budget` work.
pub fn improve(district: District, edit choices: any Choices, budget: Int) {
  (open, by_school) = (district.open_classes(), district.open_by_school())
  if open.is_empty() { return }

  var rng = random.new(1), best = choices.all(), best_weight = choices.weight(), spent = 0
  (hottest, coldest) = temperatures(district)

  // Nothing is lighter than a plan in which every copy stays where it is.
  while spent < budget and best_weight > 0 {
    spent += work_per_move
    move = pick_move(district, choices, open, by_school, edit rng) else continue
    temperature = hottest * (coldest / hottest).pow(F64(spent) / F64(budget))
    work_before = choices.work()
    try_move(edit choices, move, draw_tolerance(temperature, edit rng))
    spent += choices.work() - work_before
    if choices.weight() < best_weight { (best, best_weight) = (choices.all(), choices.weight()) }
  }

  for class, edition in best { choices.change(class, edition) }
}

// How much weight the next move may add.
pub fn draw_tolerance(temperature: F64, edit rng: random.Rng) -> F64 {
  -temperature * (1.0 - rng.float()).ln()
}

// It starts hot enough to buy a few needless books, and ends too cold to send one.
fn temperatures(district: District) -> (F64, F64) {
  var prices = district.editions.map(edition => edition.price)
  for sender, row in district.transfer_prices {
    for receiver, price in row {
      if receiver != sender { prices.push(price) }
    }
  }

  prices.sort()
  cent = supply.weight_of_a_cent(district)
  (lightest, heaviest) = (prices[0] * cent + 1, prices[prices.size - 1] * cent + 1)
  (2.0 * F64(heaviest), 0.5 * F64(lightest))
}

// Returns none if the dice name a move that changes nothing, or that a teacher wouldn't accept.
pub fn pick_move(
  district: District,
  choices: any Choices,
  open: [Size],
  by_school: [List<Size>],
  edit rng: random.Rng,
) -> Move? {
  classes = district.classes
  class = try rng.choice(open)
  current = choices.edition_of(class)
  kind = rng.below(4)
  if kind == 0 {
    edition = try rng.choice(classes[class].accepts)
    return if edition == current { none } else { :change(class, edition) }
  }

  partner = try rng.choice(if kind == 1 { by_school[classes[class].school][..] } else { open })
  offered = choices.edition_of(partner)
  is_accepted = classes[class].accepts.has(offered) and classes[partner].accepts.has(current)
  if offered != current and is_accepted { :trade(class, partner) } else { none }
}

// Makes the move, unless that would add more weight than `tolerance`.
pub fn try_move(edit choices: any Choices, move: Move, tolerance: F64) {
  // Most moves are ruled out here, with no shipments to repair.
  if F64(least_rise(choices, move)) > tolerance { return }

  before = choices.weight()
  undo = make_move(edit choices, move)
  if F64(choices.weight() - before) > tolerance { _ = make_move(edit choices, undo) }
}

// Returns the move that undoes it.
fn make_move(edit choices: any Choices, move: Move) -> Move {
  match move {
    :change(class, edition) => {
      before = choices.edition_of(class)
      choices.change(class, edition)
      :change(class, before)
    }
    :trade(one, other) => {
      choices.trade(one, other)
      move
    }
  }
}

// The move adds at least this much weight.
pub fn least_rise(choices: any Choices, move: Move) -> Int {
  match move {
    :change(class, edition) => {
      choices.marginal_weight(class, edition)
        - choices.marginal_weight(class, choices.edition_of(class))
    }
    :trade(one, other) => {
      least_rise(choices, :change(one, choices.edition_of(other)))
        + least_rise(choices, :change(other, choices.edition_of(one)))
    }
  }
}
