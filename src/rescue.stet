// Chooses how a variety gets out of a zone, when copies may be added or cut.
import ./cutting
import ./plan { CopyId, Move, Plan, Planting }
import ./survey { PlotId, Positive, VarietyId, ZoneId }
import ./terrain { Terrain }

// A copy that moves is first cut to the move's tubers.
pub type Rescue = add(Planting) | move(Move)

pub fn Rescue.arrival(self) -> Planting {
  match self {
    :add(planting) => planting
    :move(move) => Planting { plot: move.to, tubers: move.tubers }
  }
}

// What a plan has in each plot. Cutting doesn't change it, but pass each rescue to `record` once
// it's made, and each first copy as one that adds.
pub type Land {
  pub readonly min_copy: Positive,
  pub readonly residents: List<List<CopyId>>,  // in the order of the sheet of varieties
  pub readonly rooms: List<Int>,               // counting what cutting could free
  terrain: Terrain,
}

pub spec fn Land.has_rooms_of(self, plan: Plan) -> Bool {
  @rooms.size == plan.survey.plots.size
    and every id, room in @rooms { room == cutting.room_for_rescue(plan, id, @min_copy) }
}

pub fn Land.new(plan: Plan, min_copy: Positive) -> Land {
  claim result.min_copy == min_copy and result.has_rooms_of(plan)

  var residents = List.filled(plan.survey.plots.size, List<CopyId>())
  for variety, allotment in plan.allotments {
    for index, planting in allotment.plantings {
      residents[planting.plot].push(CopyId { variety, index })
    }
  }

  Land { min_copy, residents, rooms: cutting.rooms(plan, min_copy), terrain: Terrain.new(plan) }
}

pub fn Land.record(edit self, plan: Plan, variety: VarietyId, rescue: Rescue) {
  Planting { plot, tubers } = rescue.arrival()
  if rescue is :move(move) {
    @residents[move.from].retain(id => id.variety != variety)
    @rooms[move.from] += tubers
  }

  index = plan.allotments[variety].plantings.find_where(planting => planting.plot == plot)
    else panic("the rescue was made")
  at = @residents[plot].partition_point(id => id.variety < variety)
  @residents[plot].insert(at, CopyId { variety, index })
  @rooms[plot] -= tubers
}

pub fn Land.best_rescue(self, plan: Plan, variety: VarietyId) -> Rescue? {
  has_seed = cutting.can_raise_a_copy(plan, variety, @min_copy)
  @best_rescue_from(plan.allotments[variety].plantings, has_seed, plan, variety)
}

// Returns the zones that an unplanted variety would be exposed to, if it planted this first copy
// and then made every rescue that it could. That needs no copy of the plan, since no rescue goes to
// a plot that the variety has been in, and the others' room wouldn't change.
pub fn Land.forecast(self, plan: Plan, variety: VarietyId, first: Planting) -> List<ZoneId> {
  var plantings: List<Planting> = [first]

  // Each rescue gets it out of at least one of the first plot's zones.
  for _ in plan.survey.plots[first.plot].zones {
    // None of its copies is large enough to cut.
    seed = plan.spare_seed(variety) - plantings.sum(planting => planting.tubers)
    rescue = @best_rescue_from(plantings, seed >= @min_copy, plan, variety) else break
    match rescue {
      :add(planting) => plantings.push(planting)
      :move(move) => plantings[move.index] = rescue.arrival()
    }
  }

  @terrain.threats(plantings).list()
}

// The variety is taken to have these plantings, whatever the plan says.
fn Land.best_rescue_from(
  self,
  plantings: [Planting],
  has_seed: Bool,
  plan: Plan,
  variety: VarietyId,
) -> Rescue? {
  can_add = has_seed and plantings.size < plan.survey.varieties[variety].copies
  can_move = plantings.size >= 2
  threats = @terrain.threats(plantings)
  if threats.is_empty() { return none }

  // A plot that leaves more zones than this is no use. That rules out those that have a copy.
  var most_left = threats.count() - 1, possible = List<(Rank, Rescue)>()
  if can_add {
    for to in @terrain.allowed[variety].iter() {
      zones_left = @terrain.count_at(to, threats)
      if zones_left > most_left or @rooms[to] < @min_copy { continue }
      most_left = zones_left
      rescue: Rescue = :add(Planting { plot: to, tubers: @min_copy })
      possible.push((rank(plan, plantings, rescue, zones_left), rescue))
    }
  }

  if can_move {
    for index, planting in plantings {
      tubers = cutting.kept(planting, @min_copy)
      for to in @terrain.destinations(variety, plantings, index).iter() {
        zones_left = @terrain.count_at(to, threats)
        if zones_left > most_left or @rooms[to] < tubers { continue }
        most_left = zones_left
        rescue: Rescue = :move(Move { variety, index, tubers, from: planting.plot, to })
        possible.push((rank(plan, plantings, rescue, zones_left), rescue))
      }
    }
  }

  possible.min_by(((rank, _)) => rank)?.1
}

// The lowest is preferred, and the fields are compared in order.
data Rank {
  zones_left: Int,
  is_move: Bool,
  cut_from_others: Int,
  to: PlotId,
  leaving: (Size, PlotId) = (0, 0),  // the moving copy's size before it's cut, and its plot
}

Rank is Ordered

fn rank(plan: Plan, plantings: [Planting], rescue: Rescue, zones_left: Int) -> Rank {
  Planting { plot: to, tubers } = rescue.arrival()
  cut_from_others = max(tubers - plan.empty_places(to), 0)
  match rescue {
    :add(_) => Rank { zones_left, is_move: false, cut_from_others, to }
    :move(move) => {
      size = plantings[move.index].tubers
      Rank { zones_left, is_move: true, cut_from_others, to, leaving: (size, move.from) }
    }
  }
}
