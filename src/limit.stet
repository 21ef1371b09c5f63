// The most that the rules let a plan cost, and whether they let it send or buy anything.
import ./alone { Bill }
import ./district { District }
import ./plan { Delivery }
import ./supply

pub type Limit { cents: Int, pub readonly may_move_books: Bool }

// A plan may cost no more than any of its `rivals`, or than going without shipping.
pub fn Limit.new(district: District, rivals: [List<Delivery>], alone_bill: Bill) -> Limit {
  var cents: Int = alone_bill.cents
  for rival in rivals { cents = min(cents, plan.cost(district, rival).total()) }
  Limit { cents, may_move_books: alone_bill.copies > 0 }
}

pub fn Limit.allows(self, district: District, deliveries: [Delivery]) -> Bool {
  if plan.cost(district, deliveries).total() > @cents { return false }
  @may_move_books or plan.copies_moved(district, deliveries) == 0
}

// The most that a draft or a routing can weigh, and still be allowed.
pub fn Limit.most_weight(self, district: District) -> Int {
  if @may_move_books { (@cents + 1) * supply.weight_of_a_cent(district) - 1 } else { 0 }
}
