// Looks for an exchange that gets a copy of a variety out of a zone, and harms no other variety.
//
// If the plot that it's sent to is full, a planting there has to leave, and may displace another in
// turn. Such a list of moves is a chain, and only the plot at its end may be overfilled. The search
// is breadth first, so that few plantings are disturbed.
import ./exposure
import ./plan { Move, Plan }
import ./survey { PlotId, Positive, VarietyId }

// The planting at `index` in a variety's allotment.
data Resident { variety: VarietyId, index: Size, tubers: Positive }

// Indexes of one plan. Pass each exchange that's made in it to `record`.
pub type Search {
  allowed: List<List<PlotId>>,      // by variety
  residents: List<List<Resident>>,  // by plot
}

pub fn Search.new(plan: Plan) -> Search {
  var search = Search {
    allowed: [],
    residents: List.filled(plan.survey.plots.size, List<Resident>()),
  }

  for variety, allotment in plan.allotments {
    var allowed = List<PlotId>()
    for plot in 0..plan.survey.plots.size {
      if plan.may_grow(variety, plot) { allowed.push(plot) }
    }

    search.allowed.push(allowed)
    for index, planting in allotment.plantings {
      search.residents[planting.plot].push(Resident { variety, index, tubers: planting.tubers })
    }
  }

  search
}

pub fn Search.record(edit self, moves: [Move]) {
  for move in moves {
    moved = Resident { variety: move.variety, index: move.index, tubers: move.tubers }
    @residents[move.from].retain(resident => resident != moved)
    @residents[move.to].push(moved)
  }
}

pub fn Search.find_exchange(self, plan: Plan, variety: VarietyId) -> List<Move>? {
  plantings = plan.allotments[variety].plantings
  var shortest: List<Move>? = none

  // The old module plants the nearest copy first, so on a tie that one stays.
  for index in reverse 0..plantings.size {
    escapes = @safe_moves(plan, Resident { variety, index, tubers: plantings[index].tubers })
      .filter(move => exposure.removes_a_threat(move, plantings, plan.survey.plots))
    found = @make_room_for_one(plan, escapes) else continue
    if shortest is some(known) and known.size <= found.size { continue }
    shortest = found
  }

  shortest
}

// Returns the moves that this planting could make if there were room.
fn Search.safe_moves(self, plan: Plan, resident: Resident) -> List<Move> {
  Resident { variety, index, tubers } = resident
  plantings = plan.allotments[variety].plantings
  var moves = List<Move>()
  for to in @allowed[variety] {
    move = Move { variety, index, tubers, from: plantings[index].plot, to }
    if plantings.all(planting => planting.plot != to)
        and exposure.adds_no_threat(move, plantings, plan.survey.plots) {
      moves.push(move)
    }
  }

  moves
}

// Returns an exchange that begins with one of these moves.
fn Search.make_room_for_one(self, plan: Plan, escapes: [Move]) -> List<Move>? {
  var frontier = Frontier {}
  for move in escapes {
    if fits(plan, [], move) { return [move] }
    frontier.offer([], move)
  }

  while frontier.chains.pop_front() is some(chain) {
    if @displace_one(plan, chain, edit frontier) is some(moves) { return moves }
    if @displace_several(plan, chain) is some(moves) { return moves }
  }

  none
}

// Ends the chain by moving one planting to where there's room. The moves that would displace yet
// another go to the frontier.
fn Search.displace_one(self, plan: Plan, chain: [Move], edit frontier: Frontier) -> List<Move>? {
  crowded = chain[chain.size - 1].to
  excess = -plan.room_after(chain, crowded)
  for resident in @residents[crowded] {
    if resident.tubers < excess or resident.has_variety_in(chain) { continue }
    for move in @safe_moves(plan, resident) {
      if fits(plan, chain, move) { return chain + [move] }
      frontier.offer(chain, move)
    }
  }

  none
}

// Ends the chain by moving plantings that are each too small to make the room alone.
fn Search.displace_several(self, plan: Plan, chain: [Move]) -> List<Move>? {
  crowded = chain[chain.size - 1].to
  excess = -plan.room_after(chain, crowded)
  var moves = copy chain
  for resident in @residents[crowded] {
    if resident.tubers >= excess or resident.has_variety_in(moves) { continue }
    choices = @safe_moves(plan, resident)
    move = choices.first_where(choice => fits(plan, moves, choice)) else continue
    moves.push(move)
    if plan.room_after(moves, crowded) >= 0 { return moves }
  }

  none
}

fn Resident.has_variety_in(self, moves: [Move]) -> Bool {
  moves.any(move => move.variety == @variety)
}

fn fits(plan: Plan, chain: [Move], move: Move) -> Bool {
  move.tubers <= plan.room_after(chain, move.to)
}

// The chains that are still to be followed.
type Frontier { chains: Deque<List<Move>> = Deque(), smallest_arrival: Map<PlotId, Int> = Map() }

// A plot is only visited again by a smaller planting, which is easier to make room for. That keeps
// the search from growing exponentially, at the cost of missing some exchanges.
fn Frontier.offer(edit self, chain: [Move], move: Move) {
  if @smallest_arrival.get(move.to) is some(tubers) and tubers <= move.tubers { return }
  @smallest_arrival[move.to] = move.tubers
  @chains.push_back(chain + [move])
}
