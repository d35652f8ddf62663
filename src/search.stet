// Looks for an exchange that gets a copy of a variety out of a zone, and harms no other variety.
//
// If the plot that it's sent to is full, a planting there has to leave, and may displace another in
// turn. Such a list of moves is a chain, and only the plot at its end may be overfilled. The search
// is breadth first, so that few plantings are disturbed.
import bitset { BitSet }
import ./exposure { is_exposed }
import ./plan { CopyId, Move, Plan, Planting, Residents }
import ./single_move
import ./survey { PlotId, Positive, VarietyId }
import ./terrain { Terrain }
import ./vacancies { Vacancies }

// What's kept between searches. Pass each exchange to `record` once it's made.
pub type Search {
  terrain: Terrain,
  residents: Residents,              // in the order in which they're asked to make room
  destinations: List<List<BitSet>>,  // where each copy could safely go, by variety and index
}

pub fn Search.new(plan: Plan) -> Search {
  terrain = Terrain.new(plan)
  destinations = List.filled_by(plan.allotments.size, id => destinations_of(plan, terrain, id))
  Search { terrain, residents: plan.residents(), destinations }
}

fn destinations_of(plan: Plan, terrain: Terrain, variety: VarietyId) -> List<BitSet> {
  plantings = plan.allotments[variety].plantings
  List.filled_by(plantings.size, index => terrain.destinations(variety, plantings, index))
}

// A variety that has moved goes to the back, in each of its plots.
pub fn Search.record(edit self, plan: Plan, moves: [Move]) {
  for Move { variety, from, .. } in moves {
    @residents[from].retain(id => id.variety != variety)
    for index, Planting { plot, .. } in plan.allotments[variety].plantings {
      @residents[plot].retain(id => id.variety != variety)
      @residents[plot].push(CopyId { variety, index })
    }

    // Moving one copy changes where the variety's other copies can go too.
    @destinations[variety] = destinations_of(plan, @terrain, variety)
  }
}

pub fn Search.find_exchange(self, plan: Plan, variety: VarietyId) -> List<Move>? {
  claim if single_move.could_make_safe(plan, variety)
      and is_exposed(plan.allotments[variety].plantings, plan.survey.plots) {
    result is some([move]) and single_move.is_safe_move(plan, variety, move)
  }

  if single_move.best(plan, variety) is some(move) { return [move] }
  @shortest_chain(plan, variety)
}

// The variety has no way out of a zone unless other plantings make room.
fn Search.shortest_chain(self, plan: Plan, variety: VarietyId) -> List<Move>? {
  plantings = plan.allotments[variety].plantings
  threats = @terrain.threats(plantings)
  if threats.is_empty() { return none }

  var candidates = Candidates.new(plan, @residents, @destinations)
  var shortest: List<Move>? = none

  // The old module plants the nearest copy first, so on a tie that one stays.
  for index, Planting { plot: from, tubers } in reverse plantings {
    escapes = @destinations[variety][index].list()
      .filter(to => @terrain.count_at(to, threats) < threats.count())
      .map(to => Move { variety, index, tubers, from, to })
    chain = make_room_for_one(plan, escapes, edit candidates) else continue
    found = without_needless_moves(plan, chain)
    if found.size == 2 { return found }  // No chain is shorter.
    if shortest is some(known) and known.size <= found.size { continue }
    shortest = found
  }

  shortest
}

// Returns an exchange that begins with one of these moves.
fn make_room_for_one(plan: Plan, escapes: [Move], edit known: Candidates) -> List<Move>? {
  var frontier = Frontier { smallest_arrival: List<Int?>.filled(plan.survey.plots.size, none) }
  for move in escapes { frontier.offer([], move) }
  while frontier.chains.pop_front() is some(chain) {
    decreases frontier.work_left()

    edit candidates = known.in_plot(plan, chain[chain.size - 1].to)
    gaps = chain.map(move => Gap { plot: move.from, room: plan.room_after(chain, move.from) })
    if displace_one(plan, chain, gaps, edit candidates, edit frontier) is some(moves) {
      return moves
    }

    if displace_several(plan, chain, gaps, candidates) is some(moves) { return moves }
  }

  none
}

// The room in a plot that one of a chain's moves has left.
data Gap { plot: PlotId, room: Int }

// A copy that may have to make room.
data Candidate {
  id: CopyId,
  tubers: Positive,
  plot: PlotId,
  destinations: read BitSet,
  vacancies: List<PlotId>,    // the destinations that have room for it before any move
  offered_for: Size? = none,  // the copy whose search last gave its moves to the frontier
}

fn Candidate.move_to(self, to: PlotId) -> Move {
  Move { variety: @id.variety, index: @id.index, tubers: @tubers, from: @plot, to }
}

fn Candidate.has_variety_in(self, moves: [Move]) -> Bool {
  moves.any(move => move.variety == @id.variety)
}

// The search from each of a variety's copies may visit the same plots, and visits each many times
// when plantings come in many sizes. So a plot's candidates are worked out once, and kept.
type Candidates {
  residents: read Residents,
  destinations: [List<BitSet>],
  vacancies: Vacancies,
  by_plot: List<List<Candidate>>,
}

fn Candidates.new(plan: Plan, residents: Residents, destinations: [List<BitSet>]) -> Candidates {
  Candidates {
    residents,
    destinations,
    vacancies: Vacancies.new(plan),
    by_plot: List.filled(residents.size, List<Candidate>()),
  }
}

fn Candidates.in_plot(edit self, plan: Plan, plot: PlotId) -> edit [Candidate] {
  if @by_plot[plot].is_empty() {
    @by_plot[plot] = @residents[plot].map(id => {
      tubers = plan.planting(id).tubers
      destinations = @destinations[id.variety][id.index]
      Candidate {
        id,
        tubers,
        plot,
        destinations,
        vacancies: @vacancies.among(destinations, tubers),
      }
    })
  }

  @by_plot[plot]
}

// Returns its move to the first destination that has room after these moves, which can only be a
// vacancy or a gap.
fn Candidate.move_after(self, plan: Plan, moves: [Move], gaps: [Gap]) -> Move? {
  var first = @vacancies.first_where(to => fits(plan, moves, @move_to(to)))
  for Gap { plot, room } in gaps {
    if room < @tubers or not @destinations.has(plot) { continue }
    if first is some(known) and known < plot { continue }
    if fits(plan, moves, @move_to(plot)) { first = plot }
  }

  first.map(to => @move_to(to))
}

// Ends the chain by moving one planting to where there's room. The moves that would displace yet
// another go to the frontier.
fn displace_one(
  plan: Plan,
  chain: [Move],
  gaps: [Gap],
  edit candidates: [Candidate],
  edit frontier: Frontier,
) -> List<Move>? {
  claim frontier.work_left() <= (old frontier).work_left()

  excess = -plan.room_after(chain, chain[chain.size - 1].to)
  for edit candidate in candidates {
    if candidate.tubers < excess or candidate.has_variety_in(chain) { continue }
    if candidate.move_after(plan, chain, gaps) is some(move) { return chain + [move] }
    if candidate.offered_for == chain[0].index { continue }
    frontier.offer_all(chain, candidate)
    candidate.offered_for = chain[0].index
  }

  none
}

// Ends the chain by moving plantings that are each too small to make the room alone.
fn displace_several(
  plan: Plan,
  chain: [Move],
  gaps: [Gap],
  candidates: [Candidate],
) -> List<Move>? {
  crowded = chain[chain.size - 1].to
  excess = -plan.room_after(chain, crowded)
  var moves = copy chain
  for candidate in candidates {
    if candidate.tubers >= excess or candidate.has_variety_in(moves) { continue }
    move = candidate.move_after(plan, moves, gaps) else continue
    moves.push(move)
    if plan.room_after(moves, crowded) >= 0 { return moves }
  }

  none
}

// A later move can make so much room that an earlier one is no longer needed. The first move is the
// escape, and always stays in.
fn without_needless_moves(plan: Plan, take moves: List<Move>) -> List<Move> {
  while moves[1..].find_where(move => plan.has_room_to_stay(moves, move)) is some(at) {
    moves.remove(at + 1)
  }

  moves
}

fn fits(plan: Plan, chain: [Move], move: Move) -> Bool {
  move.tubers <= plan.room_after(chain, move.to)
}

// The chains that are still to be followed.
type Frontier {
  chains: Deque<List<Move>> = Deque(),
  smallest_arrival: List<Int?>,
  offered: Map<Positive, BitSet> = Map(),  // the plots that residents of each size were offered to
}

// A limit on how many more chains can be followed, which shows that the search ends.
spec fn Frontier.work_left(self) -> Int {
  claim result >= 0

  @chains.size + @smallest_arrival.sum(tubers => visits_left(tubers))
}

spec fn visits_left(smallest_arrival: Int?) -> Int {
  claim result >= 0

  if smallest_arrival is some(tubers) { max(tubers, 0) } else { Int.max_value() }
}

// A plot is only visited again by a smaller planting, which is easier to make room for. That keeps
// the search from growing exponentially, at the cost of missing some exchanges.
inline fn Frontier.offer(edit self, chain: [Move], move: Move) {
  claim @work_left() <= (old self).work_left()

  if @smallest_arrival[move.to] is some(tubers) and tubers <= move.tubers { return }
  @smallest_arrival[move.to] = move.tubers
  @chains.push_back(chain + [move])
}

// Offers each of a resident's moves. Most add nothing, since others of its size have come first.
fn Frontier.offer_all(edit self, chain: [Move], candidate: Candidate) {
  claim @work_left() <= (old self).work_left()

  edit seen = @offered.get_or_insert(candidate.tubers, BitSet.new())
  if seen.has_all(candidate.destinations) { return }
  seen.add_all(candidate.destinations)
  for to in candidate.destinations.iter() { @offer(chain, candidate.move_to(to)) }
}
