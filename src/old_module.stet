// The district's old Python module, old/textbooks.py, which old_module.py calls to answer this
// port. Schools and editions are numbered in the inventory's order.
import glue { LibraryError }
import tasks
import ./district { District }
import ./inventory { Inventory }
import ./plan { Delivery }
import ./rules

pub port OldModule {
  // How many copies are fit to use, by school and then by edition.
  count_usable(inventory: Inventory) readonly -> List<List<Size>> fails LibraryError

  // What it costs to send one copy, in cents, by sender and then by receiver.
  price_transfers(inventory: Inventory) readonly -> List<List<Size>> fails LibraryError

  // What a trip costs, in cents, by one school and then by the other.
  price_trips(inventory: Inventory) readonly -> List<List<Size>> fails LibraryError

  // The stage that this program replaces. It's only run to compare with.
  fill_shortages(inventory: Inventory) readonly -> List<Delivery> fails LibraryError
}

// The old module said something that can't be so.
pub data WrongAnswer { what: Text }

// Every call of the port goes through this. If Python dies, or returns a number that doesn't fit
// the result's type, the call panics, and that's the old module's failure and not this program's.
pub fn contained<R: Copy + Owned>(call: concurrent fn() -> R fails LibraryError) -> R {
  tasks.isolated(call) catch tasks.StopReport(_) {
    fail LibraryError { message: "it crashed, or gave a number that's fractional or out of range" }
  }
}

// The plan that the old module would have made. It can be checked and priced, but may be invalid.
pub fn old_plan(listed: Inventory, district: District) -> List<Delivery> {
  claim if succeeds { rules.fits(district, result) }

  deliveries = contained(() => OldModule.fill_shortages(listed))
  if not plan.fits(district, deliveries) {
    fail WrongAnswer { what: "its plan names a class, edition or school that doesn't exist" }
  }

  deliveries
}
