// How much work each stage of the search may do. It's counted in the units of Choices.work, of
// which a processor does about a billion a second.
import ./annealing
import ./district { District }

// How long to search for, as a percentage of the usual.
pub type Effort = Int where 0 <= it <= 1_000_000

// The effort for a search that's only one of several, all made for the same plan.
pub fn reduced(effort: Effort) -> Effort { effort.ceil_div(10) }

// It's the same at any effort, so that the editions are always matched to the stock.
pub fn for_sketching(district: District) -> Int {
  district.open_classes().size * 1000 * annealing.work_per_move
}

pub fn for_annealing(district: District, effort: Effort) -> Int {
  scaled(usual_annealing(district), effort)
}

// For trying every choice, either of editions or of trips.
pub fn for_exhausting(effort: Effort) -> Int { scaled(1_000_000_000, effort) }

// It's the same at any effort.
pub fn for_quick_rerouting(district: District) -> Int { district.schools.size * 1_000_000 }

// It's tied to the annealing's, so that trips can't multiply a large district's time. A small one
// gets up to two seconds more.
pub fn for_rerouting(district: District, effort: Effort) -> Int {
  extra = min((district.open_classes().size + district.schools.size) * 25_000_000, 2_000_000_000)
  scaled(usual_annealing(district) + extra, effort)
}

// Each class that has a choice needs its share of the moves, and a move takes longer when there are
// more schools. It's never more than about a minute.
fn usual_annealing(district: District) -> Int {
  min(district.open_classes().size * (district.schools.size + 50) * 100_000, 60_000_000_000)
}

fn scaled(usual: Int, effort: Effort) -> Int { usual / 100 * effort }
