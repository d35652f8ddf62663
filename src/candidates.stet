// The copies that the search may move to make room, and where each of them would fit.
import bitset { BitSet }
import ./plan { CopyId, Move, Plan, Residents }
import ./survey { PlotId, Positive }
import ./vacancies { Vacancies }

pub data Candidate {
  id: CopyId,
  tubers: Positive,
  plot: PlotId,
  destinations: read BitSet,         // where it could safely go, if there were room
  roomy_destinations: List<PlotId>,  // those that have room for it before any move
  last_frontier: Size? = none,       // which frontier last had its moves, for `Frontier.offer_all`
}

pub fn Candidate.move_to(self, to: PlotId) -> Move {
  Move { variety: @id.variety, index: @id.index, tubers: @tubers, from: @plot, to }
}

pub fn Candidate.has_variety_in(self, moves: [Move]) -> Bool {
  moves.any(move => move.variety == @id.variety)
}

// A plot that a move has left, and the most room that it can now have.
pub data Gap { plot: PlotId, room: Int }

// Returns its move to the first destination that has room after these moves. Only a plot that had
// room already or is one of the gaps can have any, so no other is tried.
pub fn Candidate.move_after(self, plan: Plan, moves: [Move], gaps: [Gap]) -> Move? {
  var first = @roomy_destinations.first_where(to => @tubers <= plan.room_after(moves, to))
  for Gap { plot, room } in gaps {
    if room < @tubers or not @destinations.has(plot) { continue }
    if first is some(known) and known < plot { continue }
    if @tubers <= plan.room_after(moves, plot) { first = plot }
  }

  first.map(to => @move_to(to))
}

// The search from each of a variety's copies may visit the same plots, and visits each many times
// when plantings come in many sizes. So a plot's candidates are worked out once, and kept until the
// plan changes.
pub type Candidates {
  residents: read Residents,
  destinations: [List<BitSet>],  // by variety and index
  vacancies: Vacancies,
  by_plot: List<List<Candidate>>,
}

pub fn Candidates.new(
  plan: Plan,
  residents: Residents,
  destinations: [List<BitSet>],
) -> Candidates {
  Candidates {
    residents,
    destinations,
    vacancies: Vacancies.new(plan),
    by_plot: List.filled(residents.size, List<Candidate>()),
  }
}

pub fn Candidates.in_plot(edit self, plan: Plan, plot: PlotId) -> edit [Candidate] {
  if @by_plot[plot].is_empty() {
    @by_plot[plot] = @residents[plot].map(id => {
      tubers = plan.planting(id).tubers
      destinations = @destinations[id.variety][id.index]
      roomy_destinations = @vacancies.among(destinations, tubers)
      Candidate { id, tubers, plot, destinations, roomy_destinations }
    })
  }

  @by_plot[plot]
}
