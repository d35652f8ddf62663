import ./drawn { Season, Tangle }
import ./fixtures { blight, frost, hail }
import ./plain_search
import ./plan { Allotment }

// The model of an exchange, which shares no code with the search.
fn allotments_after(plan: Plan, moves: [Move]) -> List<Allotment> {
  var allotments = copy plan.allotments
  for move in moves {
    allotments[move.variety].plantings[move.index].plot = move.to
  }

  allotments
}

fn overfills_a_plot(plan: Plan, moves: [Move]) -> Bool {
  var room: List<Int> = plan.survey.plots.map(plot => Int(plot.capacity))
  for allotment in allotments_after(plan, moves) {
    for planting in allotment.plantings { room[planting.plot] -= planting.tubers }
  }

  room.any(left => left < 0)
}

fn zones_survived(plan: Plan, allotment: Allotment) -> Int {
  [frost, blight, hail].count(zone => {
    allotment.plantings.any(planting => not plan.survey.plots[planting.plot].zones.has(zone))
  })
}

// Returns every exchange that keeps the first of these moves, and any choice of the others.
fn parts_of(moves: [Move]) -> List<List<Move>> {
  var parts: List<List<Move>> = [[moves[0]]]
  for move in moves[1..] { parts += parts.map(part => part + [move]) }
  parts
}

test "a planting moves only to leave a zone, or to make room for one that does" (season: Season) {
  var plan = season.plan(), search = Search.new(plan)

  // Each of a variety's three threats can take an exchange.
  for _ in 0..3 {
    for variety in 0..plan.allotments.size {
      moves = search.find_exchange(plan, variety) else continue
      expect moves[0].variety == variety
      expect zones_survived(plan, allotments_after(plan, moves)[variety])
        > zones_survived(plan, plan.allotments[variety])

      // The escape wouldn't fit if any of the other moves were left out.
      expect parts_of(moves).filter(part => not overfills_a_plot(plan, part)) == [moves]

      plan.exchange(moves)
      search.record(plan, moves)

      // Nothing that it keeps is stale.
      expect search.by_variety() == plan.residents()
      expect search.destinations == Search.new(plan).destinations
    }
  }
}

fn Search.by_variety(self) -> Residents {
  @residents.map(residents => residents.sorted_by(resident => resident.variety))
}

fn exposed_to(plan: Plan, allotment: Allotment) -> Set<Int> {
  var zones = Set<Int>()
  for zone in 0..plan.survey.zones.size {
    if allotment.plantings.all(each => plan.survey.plots[each.plot].zones.has(zone)) {
      zones.add(zone)
    }
  }

  zones
}

// Tries every move of a whole copy into empty places, and ranks those that help by the rules.
fn preferred_move(plan: Plan, variety: VarietyId) -> Move? {
  before = exposed_to(plan, plan.allotments[variety])
  var helpful = List<((Int, Int, Int), Move)>()
  for index, Planting { plot, tubers } in plan.allotments[variety].plantings {
    for to in 0..plan.survey.plots.size {
      move = Move { variety, index, tubers, from: plot, to }
      if not plan.can_exchange([move]) { continue }
      after = exposed_to(plan, allotments_after(plan, [move])[variety])
      if after != before and before.has_all(after) {
        helpful.push(((after.size, -index, to), move))
      }
    }
  }

  helpful.min_by(((rank, _)) => rank)?.1
}

test "a variety that can move into empty places takes the best such move" (
  season: Season,
  tangle: Tangle,
) {
  var plan = tangle.added_to(season.plan()), search = Search.new(plan)
  for variety in 0..plan.allotments.size {
    loop {
      found = search.find_exchange(plan, variety)
      if preferred_move(plan, variety) is some(move) { expect found == [move] }
      moves = found else break
      plan.exchange(moves)
      search.record(plan, moves)
    }
  }
}

test "any other exchange is the one that the plain search finds" (season: Season, tangle: Tangle?) {
  var plan = if tangle is some(zones) { zones.added_to(season.plan()) } else { season.plan() }
  for variety in 0..plan.allotments.size {
    loop {
      // A new Search has each plot's residents in sheet order, as the plain one does.
      found = Search.new(plan).find_exchange(plan, variety)
      if preferred_move(plan, variety) is none {
        expect found == plain_search.shortest_chain(plan, variety)
      }

      plan.exchange(found else break)
    }
  }
}
