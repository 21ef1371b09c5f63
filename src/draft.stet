// A choice of editions for some or all of the classes, with the cheapest shipments for that choice.
import ./choices { Choices }
import ./district { District }
import ./floor { Rent, Rents }
import ./plan { Delivery, Source }
import ./supply { Supply }

pub type Draft {
  pub readonly district: read District,
  pub readonly editions: List<Size?>,  // by class
  supplies: List<Supply>,              // by edition
}

pub fn Draft.new(district: District) -> Draft {
  Draft {
    district,
    editions: List.filled(district.classes.size, none),
    supplies: List.filled_by(district.editions.size, edition => Supply(district, edition)),
  }
}

// `editions` has one for each class.
pub fn of(district: District, editions: [Size]) -> Draft {
  from district

  var draft = Draft(district)
  for class, edition in editions { draft.choose(class, edition) }
  draft
}

// The rents that give the highest floor under the cost of these choices.
pub fn Draft.rents(self) -> Rents {
  Rents {
    scale: supply.weight_of_a_cent(@district),
    by_school: List.filled_by(
      @district.schools.size,
      school => @supplies.map(each => Rent(each.rent(school))),
    ),
  }
}

pub fn Draft.choose(edit self, class: Size, edition: Size?) {
  if edition == @editions[class] { return }
  wanted = @district.classes[class]
  if @editions[class] is some(before) {
    @supplies[before].change_demand(wanted.school, -wanted.students)
  }

  if edition is some(after) {
    @supplies[after].change_demand(wanted.school, wanted.students)
  }

  @editions[class] = edition
}

pub fn Draft.choose_all(edit self, editions: [Size?]) {
  for class, edition in editions { @choose(class, edition) }
}

// Every class needs to have an edition.
pub fn Draft.deliveries(self) -> List<Delivery> {
  sources = @supplies.map(
    supply => List.filled_by(@district.schools.size, school => supply.sources(school))
  )
  share_out(@district, @all(), sources)
}

// Shares out what each school gets among its classes. That's listed by edition and then by school.
pub fn share_out(
  district: District,
  editions: [Size],
  take unshared: List<List<List<(Source, Int)>>>,
) -> List<Delivery> {
  claim every delivery in result { editions.get(delivery.class) == delivery.edition }

  var deliveries = List<Delivery>()
  for class, wanted in district.classes {
    edition = editions[class]
    var shortage: Int = wanted.students
    for edit lot in unshared[edition][wanted.school] {
      copies = min(shortage, lot.1)
      if copies > 0 {
        deliveries.push(Delivery { class, edition, source: lot.0, copies })
      }

      lot.1 -= copies
      shortage -= copies
    }
  }

  deliveries
}

pub Draft is Choices {
  fn all(self) -> List<Size> { List.filled_by(@editions.size, class => @edition_of(class)) }
  fn change(edit self, class: Size, edition: Size) { @choose(class, edition) }

  fn edition_of(self, class: Size) -> Size {
    @editions[class] else panic("the class has been given an edition")
  }

  fn weight(self) -> Int { @supplies.sum(supply => supply.weight) }
  fn work(self) -> Int { @supplies.sum(supply => supply.work) }

  fn marginal_weight(self, class: Size, edition: Size) -> Int {
    wanted = @district.classes[class]
    wanted.students * @supplies[edition].marginal_weight(wanted.school)
  }

  fn trade(edit self, one: Size, other: Size) {
    (first, second) = (@edition_of(one), @edition_of(other))
    choices.trade_demand(@district, one, first, other, second, (edition, school, change) => {
      @supplies[edition].change_demand(school, change)
    })

    @editions.swap(one, other)
  }
}
