// Joins the teachers who fit among the books that are at their school, or that a plan leaves there.
// That takes no more shipping or buying, and unlike the annealing, it can't miss an exact fit.
import ./alone
import ./district { Class, District, Edition }
import ./plan { Delivery }
import ./teachers

// A teacher who doesn't fit, and how many copies their school would lack.
pub data Misfit { teacher: Size, lacking: Int }

// Joins those who fit once the plan is carried out. `editions` begin as the plan's, and a teacher
// who's together stays so.
pub fn join_after(
  district: District,
  deliveries: [Delivery],
  edit editions: [Size],
) -> List<Misfit> {
  var misfits = List<Misfit>()
  each_school(
    district,
    stock_after(district, deliveries),
    edit editions,
    (school, own, edit chosen) => {
      for misfit in join_those_who_fit(school, edit chosen) {
        misfits.push(Misfit { ..misfit, teacher: own[misfit.teacher] })
      }
    },
  )

  misfits
}

// Passes each school by itself, its classes' positions in the district, and their editions.
pub fn each_school(
  district: District,
  stock: [List<Size>],
  edit editions: [Size],
  improve_one: fn(District, [Size], edit List<Size>),
) {
  var by_school = List.filled(district.schools.size, List<Size>())
  for at, class in district.classes { by_school[class.school].push(at) }
  for school, own in by_school {
    var chosen = own.map(class => editions[class])
    improve_one(school_by_itself(district, own, stock[school]), own, edit chosen)
    for at, class in own { editions[class] = chosen[at] }
  }
}

// Goes through the teachers who are split at a school that stands by itself.
pub fn join_those_who_fit(school: District, edit editions: List<Size>) -> List<Misfit> {
  leaders = teachers.leaders(school)
  var misfits = List<Misfit>()
  for teacher in teachers.split_leaders(leaders, editions) {
    kept = teachers.unsplit_leaders(leaders, editions) + [teacher]
    lacking = try_keeping(school, leaders, kept, edit editions)
    if lacking > 0 { misfits.push(Misfit { teacher, lacking }) }
  }

  misfits
}

// Returns how many copies the school would lack with these teachers kept together. If that's none,
// it changes the editions to do so.
pub fn try_keeping(
  school: District,
  leaders: [Size],
  kept: [Size],
  edit editions: List<Size>,
) -> Int {
  tried = alone.improve_together(school, teachers.only(leaders, kept), editions)
  if tried.lacks_nothing() { editions = tried.editions }
  tried.bill.copies
}

// The usable copies once the plan is carried out, by school and then by edition.
fn stock_after(district: District, deliveries: [Delivery]) -> List<List<Size>> {
  var stock = district.usable
  for delivery in deliveries {
    if delivery.source is :school(sender) { stock[sender][delivery.edition] -= delivery.copies }
    stock[district.classes[delivery.class].school][delivery.edition] += delivery.copies
  }

  stock
}

// Its books are free, so that its lowest bill is the one for the fewest copies.
fn school_by_itself(district: District, classes: [Size], stock: [Size]) -> District {
  District {
    schools: [""],
    editions: district.editions.map(edition => Edition { ..edition, price: 0 }),
    classes: classes.map(class => Class { ..district.classes[class], school: 0 }),
    owned: [stock],
    usable: [stock],
    transfer_prices: [[0]],
  }
}
