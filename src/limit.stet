// What the rules on cost allow a plan to do.
import ./alone { Unshipped }
import ./district { District }
import ./plan { Delivery }
import ./supply

pub type Limit =
  | nothing_moves  // no copy may be sent or bought, even for free
  | cents(Int)     // the most that the plan may cost

// A plan may cost no more than any of its `rivals`, or than going without shipping.
pub fn Limit.new(district: District, rivals: [List<Delivery>], unshipped: Unshipped) -> Limit {
  if unshipped.lacks_nothing() { return :nothing_moves }

  var cents: Int = unshipped.bill.cents
  for rival in rivals { cents = min(cents, plan.cost(district, rival).total()) }
  :cents(cents)
}

pub fn Limit.allows(self, district: District, deliveries: [Delivery]) -> Bool {
  match self {
    :nothing_moves => plan.copies_moved(district, deliveries) == 0
    :cents(most) => plan.cost(district, deliveries).total() <= most
  }
}

// The most that a draft or a routing can weigh, and still be allowed.
pub fn Limit.most_weight(self, district: District) -> Int {
  match self {
    :nothing_moves => 0
    :cents(most) => (most + 1) * supply.weight_of_a_cent(district) - 1
  }
}
