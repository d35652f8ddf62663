// What resizing keeps about each plot, so that no step has to go through the whole plan.
import ./cutting { only_resizes }
import ./plan { CopyId, Move, Plan, Planting, Residents }
import ./survey { Positive, VarietyId }
import ./terrain { Terrain }

// Cutting doesn't change a Land, but each copy that's added or moved has to be recorded.
pub type Land {
  pub readonly min_copy: Positive,  // the fewest tubers worth planting as a copy
  pub readonly terrain: Terrain,
  pub readonly rooms: List<Int>,  // counting what cutting could free
  residents: Residents,           // kept in sheet order, which settles who is cut on a tie
}

pub spec fn Land.has_rooms_of(self, plan: Plan) -> Bool {
  @rooms.size == plan.survey.plots.size
    and every id, room in @rooms { room == cutting.room_for_rescue(plan, id, @min_copy) }
}

pub fn Land.new(plan: Plan, min_copy: Positive) -> Land {
  claim result.min_copy == min_copy and result.has_rooms_of(plan)

  Land {
    min_copy,
    terrain: Terrain.new(plan),
    rooms: cutting.rooms(plan, min_copy),
    residents: plan.residents(),
  }
}

// Cuts the copies in the arrival's plot, until there are enough empty places for it.
pub fn Land.make_room(self, edit plan: Plan, arrival: Planting) {
  claim only_resizes(old plan, plan, @min_copy)

  cutting.cut(edit plan, @residents[arrival.plot], cutting.from_others(plan, arrival), @min_copy)
}

// Records the copy that `Plan.add_copy` has just given the variety.
pub fn Land.record_new_copy(edit self, plan: Plan, variety: VarietyId) {
  id = CopyId { variety, index: plan.allotments[variety].plantings.size - 1 }
  @record_arrival(id, plan.planting(id))
}

pub fn Land.record_move(edit self, move: Move) {
  id = CopyId { variety: move.variety, index: move.index }
  @residents[move.from].retain(resident => resident != id)
  @rooms[move.from] += move.tubers
  @record_arrival(id, Planting { plot: move.to, tubers: move.tubers })
}

// No copy arrives with more than `min_copy` tubers, so none of the room that it takes can be cut.
fn Land.record_arrival(edit self, id: CopyId, arrival: Planting) {
  edit residents = @residents[arrival.plot]
  residents.insert(residents.partition_point(resident => resident.variety < id.variety), id)
  @rooms[arrival.plot] -= arrival.tubers
}
