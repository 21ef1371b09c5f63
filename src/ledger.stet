// Accounts for every copy: where it was before the plan, and where it is afterward.
import ./district { District }
import ./plan { Delivery }
import ./rules

// One school's copies of one edition.
pub data Account {
  owned: Int,
  received: Int = 0,
  bought: Int = 0,
  sent: Int = 0,
  in_classes: Int = 0,
  left_over: Int,
  unusable: Int,
}

spec fn balances(account: Account) -> Bool {
  account.owned + account.received + account.bought
    == account.sent + account.in_classes + account.left_over + account.unusable
}

// Returns each school's account for the edition.
pub fn accounts(district: District, plan: [Delivery], edition: Size) -> List<Account> {
  proved require rules.is_valid(district, plan) and edition < district.editions.size
  claim result.size == district.schools.size

  // No copy appears or vanishes, at a school or between two.
  claim every account in result { balances(account) }
  claim result.sum(account => account.sent) == result.sum(account => account.received)

  // Nor is an account made to balance by owing books.
  claim every account in result { account.left_over >= 0 and account.unusable >= 0 }

  // The figures are those of the district and the plan.
  claim result.sum(account => account.bought) == rules.copies_bought(plan, edition)
  claim every school, account in result {
    account.owned == district.owned[school][edition]
      and account.unusable == account.owned - district.usable[school][edition]
      and account.in_classes == rules.copies_at(district, plan, school, edition)
      and account.left_over
        == district.usable[school][edition] - rules.copies_from(plan, school, edition)
  }

  // They're also those of the packing lists and purchases.
  claim every school, account in result {
    account.sent == rules.copies_sent(district, plan, :school(school), edition)
      and account.bought == rules.copies_in_parcel(district, plan, :bought, school, edition)
  }

  var books = List.filled_by(district.schools.size, school => {
    (owned, usable) = (district.owned[school][edition], district.usable[school][edition])
    Account { owned, left_over: usable, unusable: owned - usable }
  })

  for done, delivery in plan {
    invariant every school, account in books {
      account.in_classes == rules.copies_at(district, plan[..done], school, edition)
    }

    invariant every school, account in books {
      account.left_over
        == district.usable[school][edition] - rules.copies_from(plan[..done], school, edition)
    }

    invariant every school, account in books {
      account.sent == rules.copies_sent(district, plan[..done], :school(school), edition)
    }

    invariant every school, account in books {
      account.bought == rules.copies_in_parcel(district, plan[..done], :bought, school, edition)
    }

    if delivery.edition != edition { continue }
    receiver = district.classes[delivery.class].school
    books[receiver].in_classes += delivery.copies
    match delivery.source {
      :bought => books[receiver].bought += delivery.copies
      :school(sender) => {
        books[sender].left_over -= delivery.copies
        if sender != receiver {
          books[sender].sent += delivery.copies
          books[receiver].received += delivery.copies
        }
      }
    }
  }

  books
}
