// The chains that the search from one copy has still to follow, shortest first.
import bitset { BitSet }
import ./candidates { Candidate }
import ./plan { Move }
import ./survey { Positive }

pub type Frontier {
  id: Size,  // different for each frontier that's offered the same candidates
  chains: Deque<List<Move>> = Deque(),
  smallest_arrival: List<Int?>,                    // by plot
  offered_by_size: Map<Positive, BitSet> = Map(),  // the plots that each size has been offered to
}

pub fn Frontier.new(id: Size, plot_count: Size) -> Frontier {
  Frontier { id, smallest_arrival: List<Int?>.filled(plot_count, none) }
}

pub inline fn Frontier.take_next(edit self) -> List<Move>? {
  claim if result is not none { @work_left() < (old self).work_left() }

  @chains.pop_front()
}

// A plot is only visited again by a smaller planting, which is easier to make room for. That keeps
// the search from growing exponentially, at the cost of missing some exchanges.
pub inline fn Frontier.offer(edit self, chain: [Move], move: Move) {
  claim @work_left() <= (old self).work_left()

  if @smallest_arrival[move.to] is some(tubers) and tubers <= move.tubers { return }
  @smallest_arrival[move.to] = move.tubers
  @chains.push_back(chain + [move])
}

// Offers each of the candidate's moves. Once a size has been offered to a plot, `offer` drops any
// later move of that size to that plot, whatever its chain. Most moves are like that, and the two
// early returns skip only those, so they save time and change no plan.
pub inline fn Frontier.offer_all(edit self, chain: [Move], edit candidate: Candidate) {
  claim @work_left() <= (old self).work_left()

  // These very moves were offered on an earlier visit to its plot. The next test would find that
  // too, but takes longer.
  if candidate.last_frontier == @id { return }
  candidate.last_frontier = @id

  // Candidates of its size have been offered to all of its destinations.
  edit offered = @offered_by_size.get_or_insert(candidate.tubers, BitSet.new())
  if offered.has_all(candidate.destinations) { return }
  offered.add_all(candidate.destinations)

  for to in candidate.destinations.iter() { @offer(chain, candidate.move_to(to)) }
}

// A limit on how many more chains can be followed, which shows that the search ends.
pub spec fn Frontier.work_left(self) -> Int {
  claim result >= 0

  @chains.size + @smallest_arrival.sum(tubers => visits_left(tubers))
}

spec fn visits_left(smallest_arrival: Int?) -> Int {
  claim result >= 0

  if smallest_arrival is some(tubers) { max(tubers, 0) } else { Int.max_value() }
}
