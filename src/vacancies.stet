// Finds the plots that have room for a planting, without trying each one.
import bitset { BitSet }
import ./plan { Plan }
import ./survey { PlotId, Positive }

// The plots that can take at least this many more tubers.
data Level { room: Int, plots: BitSet }

// The room that a plan leaves. It has to be made again after an exchange.
pub type Vacancies { levels: List<Level> }  // with the most room first

pub fn Vacancies.new(plan: Plan) -> Vacancies {
  var rooms = List.filled_by(plan.survey.plots.size, plot => (plan.empty_places(plot), plot))
  rooms.sort_by_int(((room, _)) => -room)

  var levels = List<Level>(), plots = BitSet.new()
  for equals in rooms.chunks_by(((room, _)) => room) {
    for (_, plot) in equals { plots.add(plot) }
    levels.push(Level { room: equals[0].0, plots })
  }

  Vacancies { levels }
}

// Returns those of these plots that have room for the tubers, in order.
pub fn Vacancies.among(self, plots: BitSet, tubers: Positive) -> List<PlotId> {
  level = @levels[..@levels.partition_point(each => each.room >= tubers)].last() else return []
  if not level.plots.has_any(plots) { return [] }  // This is the usual case, and needs no copy.
  var roomy = copy level.plots
  roomy.retain_all(plots)
  roomy.list()
}
