// Looks for an exchange that gets a copy of a variety out of a zone, and harms no other variety.
//
// If the plot that it's sent to is full, a planting there has to leave, and may displace another in
// turn. Such a list of moves is a chain, and only the plot at its end may be overfilled. The search
// is breadth first, so that few plantings are disturbed.
import bitset { BitSet }
import ./exposure
import ./plan { Move, Plan, Planting }
import ./single_move
import ./survey { PlotId, Positive, VarietyId }
import ./vacancies { Vacancies }

// The planting at `index` in a variety's allotment, and where it could safely go if there were
// room.
data Resident {
  variety: VarietyId,
  index: Size,
  tubers: Positive,
  plot: PlotId,
  destinations: BitSet,
}

fn Resident.new(plan: Plan, variety: VarietyId, index: Size) -> Resident {
  plantings = plan.allotments[variety].plantings
  Planting { plot, tubers } = plantings[index]
  var resident = Resident { variety, index, tubers, plot, destinations: BitSet.new() }
  for to in 0..plan.survey.plots.size {
    is_safe = plan.may_grow(variety, to)
      and plantings.all(planting => planting.plot != to)
      and exposure.adds_no_threat(resident.move_to(to), plantings, plan.survey.plots)
    if is_safe { resident.destinations.add(to) }
  }

  resident
}

fn Resident.move_to(self, to: PlotId) -> Move {
  Move { variety: @variety, index: @index, tubers: @tubers, from: @plot, to }
}

fn Resident.has_variety_in(self, moves: [Move]) -> Bool {
  moves.any(move => move.variety == @variety)
}

// A plan's plantings, by plot. Pass each exchange to `record` once it's made.
pub type Search { residents: List<List<Resident>> }

pub fn Search.new(plan: Plan) -> Search {
  var search = Search { residents: List.filled(plan.survey.plots.size, List<Resident>()) }
  for variety in 0..plan.allotments.size { search.add_residents(plan, variety) }
  search
}

fn Search.add_residents(edit self, plan: Plan, variety: VarietyId) {
  for index, planting in plan.allotments[variety].plantings {
    @residents[planting.plot].push(Resident.new(plan, variety, index))
  }
}

pub fn Search.record(edit self, plan: Plan, moves: [Move]) {
  // Moving one copy changes where the variety's other copies can go, so they're all replaced.
  for move in moves {
    plots = plan.allotments[move.variety].plantings.map(planting => planting.plot) + [move.from]
    for plot in plots {
      @residents[plot].retain(resident => resident.variety != move.variety)
    }

    @add_residents(plan, move.variety)
  }
}

pub fn Search.find_exchange(self, plan: Plan, variety: VarietyId) -> List<Move>? {
  if single_move.best(plan, variety) is some(move) { return [move] }
  @shortest_chain(plan, variety)
}

// The variety has no way out of a zone unless other plantings make room.
fn Search.shortest_chain(self, plan: Plan, variety: VarietyId) -> List<Move>? {
  plantings = plan.allotments[variety].plantings
  var shortest: List<Move>? = none

  // The old module plants the nearest copy first, so on a tie that one stays.
  for planting in reverse plantings {
    resident = @residents[planting.plot].first_where(each => each.variety == variety)
      else panic("every planting is a resident of its plot")
    escapes = resident.destinations.list()
      .map(to => resident.move_to(to))
      .filter(move => exposure.removes_a_threat(move, plantings, plan.survey.plots))
    chain = @make_room_for_one(plan, escapes) else continue
    found = without_needless_moves(plan, chain)
    if shortest is some(known) and known.size <= found.size { continue }
    shortest = found
  }

  shortest
}

// Returns an exchange that begins with one of these moves.
fn Search.make_room_for_one(self, plan: Plan, escapes: [Move]) -> List<Move>? {
  var frontier = Frontier { smallest_arrival: List<Int?>.filled(plan.survey.plots.size, none) }
  for move in escapes { frontier.offer([], move) }

  // When plantings come in many sizes, a plot is visited many times. So the work that grows with a
  // resident's destinations is done just once, and kept in its Candidate.
  vacancies = Vacancies.new(plan)
  var candidates_by_plot = List.filled(plan.survey.plots.size, List<Candidate>())
  while frontier.chains.pop_front() is some(chain) {
    decreases frontier.work_left()

    crowded = chain[chain.size - 1].to
    edit candidates = candidates_by_plot[crowded]
    if candidates.is_empty() {
      candidates = @residents[crowded].map(resident => Candidate.new(resident, vacancies))
    }

    gaps = chain.map(move => Gap { plot: move.from, room: plan.room_after(chain, move.from) })
    if displace_one(plan, chain, gaps, edit candidates, edit frontier) is some(moves) {
      return moves
    }

    if displace_several(plan, chain, gaps, candidates) is some(moves) { return moves }
  }

  none
}

// The room in a plot that one of a chain's moves has left.
data Gap { plot: PlotId, room: Int }

// A resident that may have to make room, and what one search has learned of it.
data Candidate {
  resident: read Resident,
  vacancies: List<PlotId>,   // the destinations that have room for it before any move
  is_offered: Bool = false,  // whether the frontier has seen its moves
}

fn Candidate.new(resident: Resident, vacancies: Vacancies) -> Candidate {
  Candidate { resident, vacancies: vacancies.among(resident.destinations, resident.tubers) }
}

// Returns its move to the first destination that has room after these moves, which can only be a
// vacancy or a gap.
fn Candidate.move_after(self, plan: Plan, moves: [Move], gaps: [Gap]) -> Move? {
  var first = @vacancies.first_where(to => fits(plan, moves, @resident.move_to(to)))
  for Gap { plot, room } in gaps {
    if room < @resident.tubers or not @resident.destinations.has(plot) { continue }
    if first is some(known) and known < plot { continue }
    if fits(plan, moves, @resident.move_to(plot)) { first = plot }
  }

  first.map(to => @resident.move_to(to))
}

// Ends the chain by moving one planting to where there's room. The moves that would displace yet
// another go to the frontier.
fn displace_one(
  plan: Plan,
  chain: [Move],
  gaps: [Gap],
  edit candidates: [Candidate],
  edit frontier: Frontier,
) -> List<Move>? {
  claim frontier.work_left() <= (old frontier).work_left()

  excess = -plan.room_after(chain, chain[chain.size - 1].to)
  for edit candidate in candidates {
    resident = candidate.resident
    if resident.tubers < excess or resident.has_variety_in(chain) { continue }
    if candidate.move_after(plan, chain, gaps) is some(move) { return chain + [move] }
    if candidate.is_offered { continue }
    for to in resident.destinations.iter() { frontier.offer(chain, resident.move_to(to)) }
    candidate.is_offered = true
  }

  none
}

// Ends the chain by moving plantings that are each too small to make the room alone.
fn displace_several(
  plan: Plan,
  chain: [Move],
  gaps: [Gap],
  candidates: [Candidate],
) -> List<Move>? {
  crowded = chain[chain.size - 1].to
  excess = -plan.room_after(chain, crowded)
  var moves = copy chain
  for candidate in candidates {
    if candidate.resident.tubers >= excess or candidate.resident.has_variety_in(moves) { continue }
    move = candidate.move_after(plan, moves, gaps) else continue
    moves.push(move)
    if plan.room_after(moves, crowded) >= 0 { return moves }
  }

  none
}

// A later move can make so much room that an earlier one is no longer needed. The first move is the
// escape, and always stays in.
fn without_needless_moves(plan: Plan, take moves: List<Move>) -> List<Move> {
  while moves[1..].find_where(move => plan.has_room_to_stay(moves, move)) is some(at) {
    moves.remove(at + 1)
  }

  moves
}

fn fits(plan: Plan, chain: [Move], move: Move) -> Bool {
  move.tubers <= plan.room_after(chain, move.to)
}

// The chains that are still to be followed.
type Frontier { chains: Deque<List<Move>> = Deque(), smallest_arrival: List<Int?> }

// A limit on how many more chains can be followed, which shows that the search ends.
spec fn Frontier.work_left(self) -> Int {
  claim result >= 0

  @chains.size + @smallest_arrival.sum(tubers => visits_left(tubers))
}

spec fn visits_left(smallest_arrival: Int?) -> Int {
  claim result >= 0

  if smallest_arrival is some(tubers) { max(tubers, 0) } else { Int.max_value() }
}

// A plot is only visited again by a smaller planting, which is easier to make room for. That keeps
// the search from growing exponentially, at the cost of missing some exchanges.
inline fn Frontier.offer(edit self, chain: [Move], move: Move) {
  claim @work_left() <= (old self).work_left()

  if @smallest_arrival[move.to] is some(tubers) and tubers <= move.tubers { return }
  @smallest_arrival[move.to] = move.tubers
  @chains.push_back(chain + [move])
}
