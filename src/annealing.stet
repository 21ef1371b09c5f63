// Improves a choice of editions by simulated annealing. It tries small changes at random, and at
// first keeps some that make things worse, since a better plan often lies behind a worse one.
import random
import ./district { District }
import ./draft { Draft }
import ./supply

// One class takes another edition, or two classes trade theirs. When an edition is scarce, only a
// trade avoids buying a whole set.
type Move = change(class: Size, edition: Size) | trade(Size, Size)

// What picking a move is counted as, in the units of Draft.work.
const work_per_move = 100

// Replaces a complete draft with the lightest one that's found within `budget` work.
pub fn improve(edit draft: Draft, budget: Int) {
  district = draft.district
  var open = List<Size>(), open_by_school = List.filled(district.schools.size, List<Size>())
  for class, wanted in district.classes {
    if wanted.accepts.size == 1 { continue }
    open.push(class)
    open_by_school[wanted.school].push(class)
  }

  if open.is_empty() { return }

  var rng = random.new(1), best = draft.editions, best_weight = draft.weight(), spent = 0
  (hottest, coldest) = temperatures(district)
  while spent < budget {
    spent += work_per_move
    move = pick_move(draft, open, open_by_school, edit rng) else continue
    temperature = hottest * (coldest / hottest).pow(F64(spent) / F64(budget))
    work_before = draft.work()
    try_move(edit draft, move, -temperature * (1.0 - rng.float()).ln())
    spent += draft.work() - work_before
    if draft.weight() < best_weight { (best, best_weight) = (draft.editions, draft.weight()) }
  }

  draft.choose_all(best)
}

// It starts hot enough to buy a few needless books, and ends too cold to send one.
fn temperatures(district: District) -> (F64, F64) {
  var prices = district.editions.map(edition => edition.price)
  for sender, row in district.transfer_prices {
    for receiver, price in row {
      if receiver != sender { prices.push(price) }
    }
  }

  prices.sort()
  cent = supply.weight_of_a_cent(district)
  (lightest, heaviest) = (prices[0] * cent + 1, prices[prices.size - 1] * cent + 1)
  (2.0 * F64(heaviest), 0.5 * F64(lightest))
}

// Returns none if the dice name a move that changes nothing, or that a teacher wouldn't accept.
fn pick_move(
  draft: Draft,
  open: [Size],
  open_by_school: [List<Size>],
  edit rng: random.Rng,
) -> Move? {
  classes = draft.district.classes
  class = try rng.choice(open)
  current = draft.edition_of(class)
  kind = rng.below(4)
  if kind == 0 {
    edition = try rng.choice(classes[class].accepts)
    return if edition == current { none } else { :change(class, edition) }
  }

  partner = try rng.choice(if kind == 1 { open_by_school[classes[class].school][..] } else { open })
  offered = draft.edition_of(partner)
  is_accepted = classes[class].accepts.has(offered) and classes[partner].accepts.has(current)
  if offered != current and is_accepted { :trade(class, partner) } else { none }
}

// Makes the move, unless that would add more weight than `tolerance`.
fn try_move(edit draft: Draft, move: Move, tolerance: F64) {
  // Most moves are ruled out here, with no shipments to repair.
  if F64(least_rise(draft, move)) > tolerance { return }

  before = draft.weight()
  undo = make_move(edit draft, move)
  if F64(draft.weight() - before) > tolerance { _ = make_move(edit draft, undo) }
}

// Returns the move that undoes it.
fn make_move(edit draft: Draft, move: Move) -> Move {
  match move {
    :change(class, edition) => {
      before = draft.edition_of(class)
      draft.choose(class, edition)
      :change(class, before)
    }
    :trade(one, other) => {
      draft.trade(one, other)
      move
    }
  }
}

// The move adds at least this much weight.
fn least_rise(draft: Draft, move: Move) -> Int {
  match move {
    :change(class, edition) => {
      draft.marginal_weight(class, edition) - draft.marginal_weight(class, draft.edition_of(class))
    }
    :trade(one, other) => {
      least_rise(draft, :change(one, draft.edition_of(other)))
        + least_rise(draft, :change(other, draft.edition_of(one)))
    }
  }
}
