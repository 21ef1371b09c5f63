// The most that the rules let a plan cost, in a district where books may move.
import ./alone { Bill }
import ./district { District }
import ./plan { Delivery }
import ./supply

pub type Limit { cents: Int }

// A plan may cost no more than any of its `rivals`, or than going without shipping.
pub fn Limit.new(district: District, rivals: [List<Delivery>], alone_bill: Bill) -> Limit {
  var cents: Int = alone_bill.cents
  for rival in rivals { cents = min(cents, plan.cost(district, rival).total()) }
  Limit { cents }
}

pub fn Limit.allows(self, district: District, deliveries: [Delivery]) -> Bool {
  plan.cost(district, deliveries).total() <= @cents
}

// The most that a draft or a routing can weigh, and still be allowed.
pub fn Limit.most_weight(self, district: District) -> Int {
  (@cents + 1) * supply.weight_of_a_cent(district) - 1
}
