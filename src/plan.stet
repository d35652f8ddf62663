// A planting plan. Only this module can make or change one, and every Plan keeps the growers'
// rules.
import ./survey { PlotId, Positive, Survey, VarietyId }

pub data Planting { plot: PlotId, tubers: Positive }

// What becomes of one variety's stock.
pub data Allotment { plantings: List<Planting>, reserved: Size }

pub type Plan {
  pub readonly survey: Survey,
  pub readonly suitable: List<Set<PlotId>>,  // by variety, from the old module's altitude check
  pub readonly allotments: List<Allotment>,  // by variety
  pub readonly loads: List<Int>,             // tubers, by plot
}
  claim @allotments.size == @suitable.size == @survey.varieties.size
  claim @loads.size == @survey.plots.size

  // A variety goes only to communities that its guardians permit, and only to suitable plots.
  claim every id, allotment in @allotments {
    every planting in allotment.plantings {
      planting.plot < @survey.plots.size
        and @survey.varieties[id].permitted.has(@survey.plots[planting.plot].community)
        and @suitable[id].has(planting.plot)
    }
  }

  // Planted and reserved tubers add up to the stock, and the reserve is at least what was asked.
  claim every id, allotment in @allotments {
    allotment.plantings.sum(planting => planting.tubers) + allotment.reserved
        == @survey.varieties[id].stock
      and allotment.reserved >= @survey.varieties[id].reserve
  }

  // Each of a variety's copies is in a different plot.
  claim every allotment in @allotments { are_apart(allotment.plantings) }

  // No plot is overfilled.
  claim every id, load in @loads {
    load == tubers_in(@allotments, id) and load <= @survey.plots[id].capacity
  }

spec fn are_apart(plantings: [Planting]) -> Bool {
  every i in 0..plantings.size {
    every j in 0..i { plantings[i].plot != plantings[j].plot }
  }
}

spec fn tubers_in(allotments: [Allotment], plot: Int) -> Int {
  allotments.sum(allotment => share_in(allotment.plantings, plot))
}

spec fn share_in(plantings: [Planting], plot: Int) -> Int {
  plantings.sum(planting => if planting.plot == plot { planting.tubers } else { 0 })
}

pub table BrokenRule | message: Str {
  wrong_varieties    | "it doesn't cover each variety once"
  unknown_plot       | "it uses a plot that doesn't exist"
  not_permitted      | "it sends a variety to a community without permission"
  unsuitable         | "it plants a variety at an unsuitable altitude"
  same_plot          | "it puts two copies of a variety in one plot"
  wrong_total        | "its planted and reserved tubers don't add up to the stock"
  reserve_planted    | "it plants tubers that were to be reserved"
  overfilled         | "it overfills a plot"
}

// Checks allotments that come from elsewhere, and fails with the first rule that they break.
pub fn Plan.checked(survey: Survey, suitable: [Set<PlotId>], allotments: [Allotment]) -> Plan {
  claim if succeeds {
    identical(result.survey, survey)
      and identical(result.suitable[..], suitable)
      and result.allotments == allotments
  }

  if not allotments.size == suitable.size == survey.varieties.size {
    fail BrokenRule.wrong_varieties
  }

  for id, allotment in allotments {
    variety = survey.varieties[id]
    for planting in allotment.plantings {
      plot = survey.plots.get(planting.plot) else fail BrokenRule.unknown_plot
      if not variety.permitted.has(plot.community) { fail BrokenRule.not_permitted }
      if not suitable[id].has(planting.plot) { fail BrokenRule.unsuitable }
    }

    if allotment.repeats_a_plot() { fail BrokenRule.same_plot }
    if allotment.planted() != variety.stock - allotment.reserved { fail BrokenRule.wrong_total }
    if allotment.reserved < variety.reserve { fail BrokenRule.reserve_planted }
  }

  loads = plot_loads(allotments, survey.plots.size)
  for id, load in loads {
    if load > survey.plots[id].capacity { fail BrokenRule.overfilled }
  }

  Plan { survey, suitable, allotments, loads }
}

pub fn Allotment.planted(self) -> Int { @plantings.sum(planting => planting.tubers) }

fn Allotment.repeats_a_plot(self) -> Bool {
  claim result == not are_apart(@plantings)

  for i, planting in @plantings {
    if @plantings[..i].any(earlier => earlier.plot == planting.plot) { return true }
  }

  false
}

fn plot_loads(allotments: [Allotment], plot_count: Size) -> List<Int> {
  claim result.size == plot_count
  claim every id, load in result { load == tubers_in(allotments, id) }

  var loads = List.filled(plot_count, 0)
  for done, allotment in allotments {
    for at, planting in allotment.plantings {
      invariant every id, load in loads {
        load == tubers_in(allotments[..done], id) + share_in(allotment.plantings[..at], id)
      }

      loads[planting.plot] += planting.tubers
    }
  }

  loads
}

// Takes a whole planting, the one at `index` in its variety's allotment, to another plot.
pub data Move { variety: VarietyId, index: Size, tubers: Positive, from: PlotId, to: PlotId }

pub fn Plan.may_grow(self, variety: VarietyId, plot: PlotId) -> Bool {
  @suitable[variety].has(plot)
    and @survey.varieties[variety].permitted.has(@survey.plots[plot].community)
}

// Returns how many more tubers the plot could hold after these moves. It's negative if they
// overfill it.
pub fn Plan.room_after(self, moves: [Move], plot: PlotId) -> Int {
  claim result == @survey.plots[plot].capacity - @loads[plot] - net_arrivals(moves, plot)

  @survey.plots[plot].capacity - @loads[plot] - moves.sum(move => move.change_to(plot))
}

// Returns whether this one of the moves could be left out, and its plot would still not overflow.
pub fn Plan.has_room_to_stay(self, moves: [Move], move: Move) -> Bool {
  @room_after(moves, move.from) >= move.tubers
}

fn Move.change_to(self, plot: Int) -> Int {
  (if @to == plot { @tubers } else { 0 }) - (if @from == plot { @tubers } else { 0 })
}

spec fn net_arrivals(moves: [Move], plot: PlotId) -> Int { moves.sum(move => move.change_to(plot)) }

// Checks all but the room, which depends on the rest of the exchange.
fn Plan.can_move(self, move: Move) -> Bool {
  allotment = @allotments.get(move.variety) else return false
  allotment.plantings.get(move.index) == Planting { plot: move.from, tubers: move.tubers }
    and move.to < @survey.plots.size
    and @may_grow(move.variety, move.to)
    and allotment.plantings.all(planting => planting.plot != move.to)
}

// An exchange is a set of moves, each of a different variety, that are made together. So two full
// plots can trade plantings.
pub fn Plan.can_exchange(self, moves: [Move]) -> Bool {
  moves.all(move => @can_move(move) and @room_after(moves, move.to) >= 0)
    and every i in 0..moves.size {
      every j in 0..i { moves[i].variety != moves[j].variety }
    }
}

pub spec fn is_moved(before: Allotment, after: Allotment, move: Move) -> Bool {
  move.index < before.plantings.size
    and before.plantings[move.index] == Planting { plot: move.from, tubers: move.tubers }
    and after.plantings
      == before.plantings.with_item_at(move.index, Planting { plot: move.to, tubers: move.tubers })
    and after.reserved == before.reserved
}

pub fn Plan.exchange(edit self, moves: [Move]) {
  require @can_exchange(moves)
  claim identical(@survey, old @survey) and identical(@suitable, old @suitable)

  // It makes these moves and no others.
  claim every move in moves {
    is_moved((old @allotments)[move.variety], @allotments[move.variety], move)
  }

  claim every id, allotment in @allotments {
    moves.any(move => move.variety == id) or allotment == (old @allotments)[id]
  }

  for done, move in moves {
    invariant every i in 0..done {
      is_moved((old @allotments)[moves[i].variety], @allotments[moves[i].variety], moves[i])
    }

    invariant every id, allotment in @allotments {
      (any i in 0..done { moves[i].variety == id }) or allotment == (old @allotments)[id]
    }

    invariant every id, load in @loads { load == tubers_in(@allotments, id) }
    invariant every id, load in @loads {
      load == (old @loads)[id] + net_arrivals(moves[..done], id)
    }

    // A plot can be too full partway through, but only if its room at the end was checked.
    invariant every id, load in @loads {
      load <= (old @loads)[id] or moves.any(other => other.to == id)
    }

    @allotments[move.variety].plantings[move.index].plot = move.to
    @loads[move.from] -= move.tubers
    @loads[move.to] += move.tubers
  }
}

// Returns the variety's unplanted seed beyond the reserve that was asked for.
pub fn Plan.spare_seed(self, variety: VarietyId) -> Size {
  @allotments[variety].reserved - @survey.varieties[variety].reserve
}

pub fn Plan.empty_places(self, plot: PlotId) -> Size { @survey.plots[plot].capacity - @loads[plot] }

// Names a planting by its place in its variety's allotment, which it keeps if it's moved or
// resized.
pub data CopyId { variety: VarietyId, index: Size }

pub fn Plan.planting(self, id: CopyId) -> Planting { @allotments[id.variety].plantings[id.index] }

// Returns the variety's copies, in the order of the sheet of plots.
pub fn Plan.copies_of(self, variety: VarietyId) -> List<CopyId> {
  List
    .filled_by(@allotments[variety].plantings.size, index => CopyId { variety, index })
    .sorted_by(id => @planting(id).plot)
}

// The copies in each plot.
pub type Residents = List<List<CopyId>>

// Each plot's are in the order of the sheet of varieties.
pub fn Plan.residents(self) -> Residents {
  var residents = List.filled(@survey.plots.size, List<CopyId>())
  for variety, allotment in @allotments {
    for index, planting in allotment.plantings {
      residents[planting.plot].push(CopyId { variety, index })
    }
  }

  residents
}

pub spec fn only_changes(variety: VarietyId, before: Plan, after: Plan) -> Bool {
  identical(after.survey, before.survey)
    and identical(after.suitable, before.suitable)
    and every id, allotment in after.allotments {
      id == variety or allotment == before.allotments[id]
    }
}

// Plants some spare seed in a copy, or if `extra` is negative, cuts the copy to make spare seed.
pub fn Plan.resize_copy(edit self, id: CopyId, extra: Int) {
  require extra <= @spare_seed(id.variety), extra <= @empty_places(@planting(id).plot)
  claim only_changes(id.variety, old self, self)
  spec before = (old @allotments)[id.variety].plantings
  claim @allotments[id.variety].plantings.size == before.size
  claim every index, planting in @allotments[id.variety].plantings {
    planting.plot == before[index].plot
      and planting.tubers == before[index].tubers + if index == id.index { extra } else { 0 }
  }

  plot = @planting(id).plot
  @allotments[id.variety].plantings[id.index].tubers += extra
  @allotments[id.variety].reserved -= extra
  @loads[plot] += extra
}

// Plants some of the variety's spare seed as a copy, which comes after its others.
pub fn Plan.add_copy(edit self, variety: VarietyId, planting: Planting) {
  require @may_grow(variety, planting.plot)
  require @allotments[variety].plantings.all(other => other.plot != planting.plot)
  require planting.tubers <= @spare_seed(variety), planting.tubers <= @empty_places(planting.plot)
  claim only_changes(variety, old self, self)
  claim @allotments[variety].plantings == (old @allotments)[variety].plantings + [planting]

  @allotments[variety].plantings.push(planting)
  @allotments[variety].reserved -= planting.tubers
  @loads[planting.plot] += planting.tubers
}
