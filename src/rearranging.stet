// Joins the teachers who fit among the books that a plan already leaves at their school. That takes
// no more shipping or buying, and unlike the annealing, it can't miss an exact fit.
import ./alone
import ./bundles { Merger }
import ./district { Class, District, Edition }
import ./plan { Delivery }
import ./sketch { Sketch }
import ./teachers

// A teacher who doesn't fit, and how many copies their school would lack.
pub data Misfit { teacher: Size, lacking: Int }

// `editions` begin as the plan's. A teacher who's together stays so.
pub fn improve(district: District, deliveries: [Delivery], edit editions: [Size]) -> List<Misfit> {
  var by_school = List.filled(district.schools.size, List<Size>()), misfits = List<Misfit>()
  for at, class in district.classes { by_school[class.school].push(at) }
  for school, stock in stock_after(district, deliveries) {
    own = by_school[school]
    var chosen = own.map(class => editions[class])
    for misfit in improve_school(school_by_itself(district, own, stock), edit chosen) {
      misfits.push(Misfit { ..misfit, teacher: own[misfit.teacher] })
    }

    for at, class in own { editions[class] = chosen[at] }
  }

  misfits
}

fn improve_school(school: District, edit editions: List<Size>) -> List<Misfit> {
  leaders = teachers.leaders(school)
  var misfits = List<Misfit>()
  for teacher in teachers.split_leaders(leaders, editions) {
    kept = teachers.unsplit_leaders(leaders, editions) + [teacher]
    merger = Merger(school, teachers.only(leaders, kept))
    var tried = merger.by_bundle(editions)
    _ = alone.improve(merger.merged, edit tried)
    lacking = Sketch(merger.merged, tried).weight()
    if lacking == 0 {
      editions = merger.by_class(tried)
    } else {
      misfits.push(Misfit { teacher, lacking })
    }
  }

  misfits
}

// The usable copies once the plan is carried out, by school and then by edition.
fn stock_after(district: District, deliveries: [Delivery]) -> List<List<Size>> {
  var stock = district.usable
  for delivery in deliveries {
    if delivery.source is :school(sender) { stock[sender][delivery.edition] -= delivery.copies }
    stock[district.classes[delivery.class].school][delivery.edition] += delivery.copies
  }

  stock
}

// Its books are free, so that a sketch weighs just the number of copies that it lacks.
fn school_by_itself(district: District, classes: [Size], stock: [Size]) -> District {
  District {
    schools: [""],
    editions: district.editions.map(edition => Edition { ..edition, price: 0 }),
    classes: classes.map(class => Class { ..district.classes[class], school: 0 }),
    owned: [stock],
    usable: [stock],
    transfer_prices: [[0]],
  }
}
