// A choice of editions, weighed as if every transfer had the district's lowest price. It then only
// matters how many copies each school lacks, and how many the district does, so there are no
// shipments to solve, and a change takes the same short time however many schools there are.
import ./choices { Choices }
import ./district { District }
import ./supply

pub type Sketch {
  district: read District,
  editions: List<Size>,  // by class
  pools: List<Pool>,     // by edition
}

// One edition's copies. A shortage is negative if there are copies to spare.
type Pool {
  sending: Int,          // the weight of a copy that a school lacks
  buying: Int,           // what's added to that if the whole district lacks it
  shortages: List<Int>,  // by school
  shortage: Int,         // of the whole district
  weight: Int = 0,
}

pub fn Sketch.new(district: District, editions: [Size]) -> Sketch {
  var pools = List.filled_by(district.editions.size, edition => Pool(district, edition))
  for class, wanted in district.classes {
    pools[editions[class]].change_demand(wanted.school, wanted.students)
  }

  Sketch { district, editions, pools }
}

pub Sketch is Choices {
  fn all(self) -> List<Size> { @editions }
  fn edition_of(self, class: Size) -> Size { @editions[class] }
  fn weight(self) -> Int { @pools.sum(pool => pool.weight) }

  // A change takes no longer than picking it, which the annealing counts.
  fn work(self) -> Int { 0 }

  fn marginal_weight(self, class: Size, edition: Size) -> Int {
    wanted = @district.classes[class]
    wanted.students * @pools[edition].marginal_weight(wanted.school)
  }

  fn change(edit self, class: Size, edition: Size) {
    wanted = @district.classes[class]
    @pools[@editions[class]].change_demand(wanted.school, -wanted.students)
    @pools[edition].change_demand(wanted.school, wanted.students)
    @editions[class] = edition
  }

  fn trade(edit self, one: Size, other: Size) {
    (first, second) = (@editions[one], @editions[other])
    @change(one, second)
    @change(other, first)
  }
}

fn Pool.new(district: District, edition: Size) -> Pool {
  price = district.editions[edition].price
  var lowest = price
  for sender, row in district.transfer_prices {
    for receiver, transfer_price in row {
      if receiver != sender { lowest = min(lowest, transfer_price) }
    }
  }

  cent = supply.weight_of_a_cent(district)
  shortages = district.usable.map(row => -row[edition])
  Pool {
    sending: lowest * cent + 1,
    buying: (price - lowest) * cent,
    shortage: shortages.sum(),
    shortages,
  }
}

fn Pool.marginal_weight(self, school: Size) -> Int {
  (if @shortages[school] > 0 { @sending } else { 0 }) + (if @shortage > 0 { @buying } else { 0 })
}

fn Pool.change_demand(edit self, school: Size, change: Int) {
  @weight += @sending * rise(@shortages[school], change) + @buying * rise(@shortage, change)
  @shortages[school] += change
  @shortage += change
}

// How many more copies are lacking, once a shortage has changed.
fn rise(shortage: Int, change: Int) -> Int { max(shortage + change, 0) - max(shortage, 0) }
