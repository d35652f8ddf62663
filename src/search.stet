// Looks for an exchange that gets a copy of a variety out of a zone, and harms no other variety.
//
// If the plot that it's sent to is full, a planting there has to leave, and may displace another in
// turn. Such a list of moves is a chain, and only the plot at its end may be overfilled. The search
// is breadth first, so that few plantings are disturbed.
//
// What makes it fast is in candidates.stet and frontier.stet. plain_search.tests has the same
// search without any of that, and the two are tested to find the same exchanges.
import bitset { BitSet }
import ./candidates { Candidate, Candidates, Gap }
import ./exposure { is_exposed }
import ./frontier { Frontier }
import ./plan { CopyId, Move, Plan, Planting, Residents }
import ./single_move
import ./survey { VarietyId }
import ./terrain { Terrain }

// What's kept between searches. Pass each exchange to `record` once it's made.
pub type Search {
  terrain: Terrain,
  residents: Residents,              // in the order in which they're asked to make room
  destinations: List<List<BitSet>>,  // where each copy could safely go, by variety and index
}

pub fn Search.new(plan: Plan) -> Search {
  terrain = Terrain.new(plan)
  destinations = List.filled_by(plan.allotments.size, id => destinations_of(plan, terrain, id))
  Search { terrain, residents: plan.residents(), destinations }
}

fn destinations_of(plan: Plan, terrain: Terrain, variety: VarietyId) -> List<BitSet> {
  plantings = plan.allotments[variety].plantings
  List.filled_by(plantings.size, index => terrain.destinations(variety, plantings, index))
}

// A variety that has moved goes to the back, in each of its plots.
pub fn Search.record(edit self, plan: Plan, moves: [Move]) {
  for Move { variety, from, .. } in moves {
    @residents[from].retain(id => id.variety != variety)
    for index, Planting { plot, .. } in plan.allotments[variety].plantings {
      @residents[plot].retain(id => id.variety != variety)
      @residents[plot].push(CopyId { variety, index })
    }

    // Moving one copy changes where the variety's other copies can go too.
    @destinations[variety] = destinations_of(plan, @terrain, variety)
  }
}

pub fn Search.find_exchange(self, plan: Plan, variety: VarietyId) -> List<Move>? {
  claim if single_move.could_make_safe(plan, variety)
      and is_exposed(plan.allotments[variety].plantings, plan.survey.plots) {
    result is some([move]) and single_move.is_safe_move(plan, variety, move)
  }

  if single_move.best(plan, variety) is some(move) { return [move] }
  @shortest_chain(plan, variety)
}

// Searches from each of the variety's copies, and returns the shortest of the exchanges that it
// finds, or none if it finds none. An exchange's first move gets the variety out of a zone, and the
// others make room. Call this only when no move into empty places would get it out of one.
fn Search.shortest_chain(self, plan: Plan, variety: VarietyId) -> List<Move>? {
  plantings = plan.allotments[variety].plantings
  threats = @terrain.threats(plantings)
  if threats.is_empty() { return none }

  var candidates = Candidates.new(plan, @residents, @destinations)
  var shortest: List<Move>? = none

  // The old module plants the nearest copy first, so on a tie that one stays.
  for index, Planting { plot: from, tubers } in reverse plantings {
    escapes = @destinations[variety][index].list()
      .filter(to => @terrain.count_at(to, threats) < threats.count())
      .map(to => Move { variety, index, tubers, from, to })
    var frontier = Frontier.new(id: index, plot_count: plan.survey.plots.size)
    for move in escapes { frontier.offer([], move) }
    chain = first_chain(plan, edit frontier, edit candidates) else continue
    found = without_needless_moves(plan, chain)
    if found.size == 2 { return found }  // No chain is shorter.
    if shortest is some(known) and known.size <= found.size { continue }
    shortest = found
  }

  shortest
}

// Follows the frontier's chains, and returns the first that it can end with no plot overfilled.
fn first_chain(plan: Plan, edit frontier: Frontier, edit known: Candidates) -> List<Move>? {
  while frontier.take_next() is some(chain) {
    decreases frontier.work_left()

    edit candidates = known.in_plot(plan, chain[chain.size - 1].to)
    gaps = chain.map(move => Gap { plot: move.from, room: plan.room_after(chain, move.from) })
    if displace_one(plan, chain, gaps, edit candidates, edit frontier) is some(moves) {
      return moves
    }

    if displace_several(plan, chain, gaps, candidates) is some(moves) { return moves }
  }

  none
}

// Ends the chain by moving one planting to where there's room. The moves that would displace yet
// another go to the frontier.
fn displace_one(
  plan: Plan,
  chain: [Move],
  gaps: [Gap],
  edit candidates: [Candidate],
  edit frontier: Frontier,
) -> List<Move>? {
  claim frontier.work_left() <= (old frontier).work_left()

  excess = -plan.room_after(chain, chain[chain.size - 1].to)
  for edit candidate in candidates {
    if candidate.tubers < excess or candidate.has_variety_in(chain) { continue }
    if candidate.move_after(plan, chain, gaps) is some(move) { return chain + [move] }
    frontier.offer_all(chain, edit candidate)
  }

  none
}

// Ends the chain by moving plantings that are each too small to make the room alone.
//
// The chain's gaps needn't be measured again as it goes. Its own moves all leave the crowded plot,
// where none of these candidates can go, so they open no gap and only narrow the others.
// `move_after` checks the room that's really left.
fn displace_several(
  plan: Plan,
  chain: [Move],
  gaps: [Gap],
  candidates: [Candidate],
) -> List<Move>? {
  crowded = chain[chain.size - 1].to
  excess = -plan.room_after(chain, crowded)
  var moves = copy chain
  for candidate in candidates {
    if candidate.tubers >= excess or candidate.has_variety_in(moves) { continue }
    move = candidate.move_after(plan, moves, gaps) else continue
    moves.push(move)
    if plan.room_after(moves, crowded) >= 0 { return moves }
  }

  none
}

// A later move can make so much room that an earlier one is no longer needed. The first move is the
// escape, and always stays in.
fn without_needless_moves(plan: Plan, take moves: List<Move>) -> List<Move> {
  while moves[1..].find_where(move => plan.has_room_to_stay(moves, move)) is some(at) {
    moves.remove(at + 1)
  }

  moves
}
