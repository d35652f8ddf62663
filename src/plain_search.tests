// The search for a chain as it's plainly written. It keeps nothing, skips nothing and uses no sets
// of bits, so it shows that what makes the real one fast changes no plan.
import ./exposure
import ./plan { Move, Plan, Planting }
import ./survey { PlotId, VarietyId }

// Returns the shortest of the chains that are found from each copy, or the later copy's on a tie.
// The variety must have no way out of a zone into empty places.
pub fn shortest_chain(plan: Plan, variety: VarietyId) -> List<Move>? {
  plantings = plan.allotments[variety].plantings
  var found = List<List<Move>>()
  for index in reverse 0..plantings.size {
    escapes = safe_moves(plan, variety, index)
      .filter(move => exposure.removes_a_threat(move, plantings, plan.survey.plots))
    var moves = first_chain(plan, escapes) else continue
    while moves[1..].find_where(move => plan.has_room_to_stay(moves, move)) is some(at) {
      moves.remove(at + 1)
    }

    found.push(moves)
  }

  found.min_by(moves => moves.size)
}

fn first_chain(plan: Plan, escapes: [Move]) -> List<Move>? {
  var chains: List<List<Move>> = escapes.map(move => [move]), arrivals = List<Move>()
  while not chains.is_empty() {
    chain = chains.remove(0)
    last = chain[chain.size - 1]
    if arrivals.any(move => move.to == last.to and move.tubers <= last.tubers) { continue }
    arrivals.push(last)

    // One planting may be large enough to make the room.
    excess = -plan.room_after(chain, last.to)
    departures = departures_from(plan, last.to, chain)
    for move in departures.filter(move => move.tubers >= excess) {
      if move.tubers <= plan.room_after(chain, move.to) { return chain + [move] }
      chains.push(chain + [move])
    }

    // Or else several smaller ones may.
    var moves = copy chain
    for move in departures.filter(move => move.tubers < excess) {
      if moves.any(earlier => earlier.variety == move.variety) { continue }
      if move.tubers <= plan.room_after(moves, move.to) { moves.push(move) }
      if plan.room_after(moves, last.to) >= 0 { return moves }
    }
  }

  none
}

// Returns the safe moves out of the plot, of the varieties that the chain hasn't moved.
fn departures_from(plan: Plan, plot: PlotId, chain: [Move]) -> List<Move> {
  var moves = List<Move>()
  for variety, allotment in plan.allotments {
    index = allotment.plantings.find_where(planting => planting.plot == plot) else continue
    if chain.all(move => move.variety != variety) { moves += safe_moves(plan, variety, index) }
  }

  moves
}

fn safe_moves(plan: Plan, variety: VarietyId, index: Size) -> List<Move> {
  plantings = plan.allotments[variety].plantings
  Planting { plot: from, tubers } = plantings[index]
  List
    .filled_by(plan.survey.plots.size, to => Move { variety, index, tubers, from, to })
    .filter(move => {
      plan.may_grow(variety, move.to)
        and plantings.all(planting => planting.plot != move.to)
        and exposure.adds_no_threat(move, plantings, plan.survey.plots)
    })
}
