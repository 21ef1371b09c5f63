// The district's old Python module, old/textbooks.py, which old_module.py calls to answer this
// port. Schools and editions are numbered in the inventory's order.
import glue { LibraryError }
import ./inventory { Inventory }

pub port OldModule {
  // How many copies are fit to use, by school and then by edition.
  count_usable(inventory: Inventory) readonly -> List<List<Size>> fails LibraryError

  // What it costs to send one copy, in cents, by sender and then by receiver.
  price_transfers(inventory: Inventory) readonly -> List<List<Size>> fails LibraryError
}

// The old module said something that can't be so.
pub data WrongAnswer { what: Text }
