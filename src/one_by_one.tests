// A slow model of resizing, written from the tickets. It tries every rescue and first copy, handles
// one tuber at a time, and shares no code with the program.
import ./plan { Allotment, Plan, Planting }
import ./survey { PlotId, Positive, VarietyId, ZoneId }

type Model { start: read Plan, min_copy: Positive, allotments: List<Allotment> }

// First copies keep the counts within those of `limit`, the old plan. With none, they go wherever
// the ticket alone would put them.
pub fn resized(start: Plan, min_copy: Positive, limit: Plan?) -> List<Allotment> {
  var model = Model { start, min_copy, allotments: start.allotments }
  loop {
    before = copy model.allotments
    for id in 0..before.size { model.rescue(id) }
    if model.allotments == before { break }
  }

  for id in 0..start.allotments.size {
    if model.after_first_copy(id, limit) is some(after) { model.allotments = after }
  }

  var turns = List<(Int, VarietyId)>()
  for id, allotment in model.allotments {
    turns.push((allotment.plantings.sum(planting => planting.tubers), id))
  }

  for (_, id) in turns.sorted() {
    while model.plant_one(id) {}
  }

  model.allotments
}

// Returns whether any zone wipes out more varieties than in the old plan, or more are exposed.
pub fn raises_a_count(nearest: Plan, allotments: [Allotment]) -> Bool {
  (before, after) = (exposures(nearest, nearest.allotments), exposures(nearest, allotments))
  for zone in 0..nearest.survey.zones.size {
    if after.count(zones => zones.has(zone)) > before.count(zones => zones.has(zone)) {
      return true
    }
  }

  after.count(zones => zones.size > 0) > before.count(zones => zones.size > 0)
}

// Returns the zones that each planted variety is exposed to.
fn exposures(start: Plan, allotments: [Allotment]) -> List<Set<ZoneId>> {
  model = Model { start, min_copy: 1, allotments }
  var found = List<Set<ZoneId>>()
  for id, allotment in allotments {
    if not allotment.plantings.is_empty() { found.push(model.exposed_to(id)) }
  }

  found
}

fn Model.after_first_copy(self, id: VarietyId, limit: Plan?) -> List<Allotment>? {
  if not @allotments[id].plantings.is_empty() or @spare(id) == 0 { return none }

  tubers = min(@spare(id), @min_copy)
  var outcomes = List<(List<Int>, List<Allotment>)>()
  for to, plot in @start.survey.plots {
    if not @may_grow(id, to) { continue }
    var trial = copy self
    trial.allotments[id].plantings.push(Planting { plot: to, tubers })
    trial.allotments[id].reserved -= tubers
    cut = trial.make_room(id, to) else continue
    trial.rescue(id)
    if limit is some(nearest) and raises_a_count(nearest, trial.allotments) { continue }
    outcomes.push(([plot.zones.size, cut, to], trial.allotments))
  }

  outcomes.min_by(((preference, _)) => preference)?.1
}

fn Model.rescue(edit self, id: VarietyId) {
  while @after_best_rescue(id) is some(after) { @allotments = after }
}

fn Model.after_best_rescue(self, id: VarietyId) -> List<Allotment>? {
  plantings = @allotments[id].plantings
  variety = @start.survey.varieties[id]
  if plantings.is_empty() { return none }

  var leavers = List<Size?>()
  if plantings.size < variety.copies { leavers.push(none) }
  if plantings.size >= 2 {
    for index in 0..plantings.size { leavers.push(index) }
  }

  var outcomes = List<(List<Int>, List<Allotment>)>()
  for to in 0..@start.survey.plots.size {
    if not @may_grow(id, to) { continue }
    if plantings.any(planting => planting.plot == to) { continue }
    for leaver in leavers {
      var trial = copy self
      cut = trial.send(id, leaver, to) else continue
      (before, after) = (@exposed_to(id), trial.exposed_to(id))
      if after == before or not before.has_all(after) { continue }

      var preference: List<Int> = [after.size, Int(leaver is not none), cut, to]
      if leaver is some(index) {
        preference += [plantings[index].tubers, plantings[index].plot]
      }

      outcomes.push((preference, trial.allotments))
    }
  }

  outcomes.min_by(((preference, _)) => preference)?.1
}

// Moves the copy at `leaver`, or else adds one. Returns how many tubers were cut from other
// varieties, or none if it's impossible.
fn Model.send(edit self, id: VarietyId, leaver: Size?, to: PlotId) -> Int? {
  if leaver is some(index) {
    had = @allotments[id].plantings[index].tubers
    @allotments[id].plantings[index] = Planting { plot: to, tubers: min(had, @min_copy) }
    @allotments[id].reserved += had - min(had, @min_copy)
  } else {
    while @spare(id) < @min_copy {
      if not @cut_one((variety, _) => variety == id) { return none }
    }

    @allotments[id].plantings.push(Planting { plot: to, tubers: @min_copy })
    @allotments[id].reserved -= @min_copy
  }

  @make_room(id, to)
}

// Cuts the other varieties in a plot until it's not overfilled.
fn Model.make_room(edit self, id: VarietyId, to: PlotId) -> Int? {
  var cut = 0
  while @empty(to) < 0 {
    if not @cut_one((variety, plot) => variety != id and plot == to) { return none }
    cut += 1
  }

  cut
}

fn Model.cut_one(edit self, may_cut: fn(VarietyId, PlotId) -> Bool) -> Bool {
  var choices = List<(Int, VarietyId, PlotId, Size)>()
  for id, allotment in @allotments {
    for index, Planting { plot, tubers } in allotment.plantings {
      if may_cut(id, plot) and tubers > @min_copy { choices.push((-tubers, id, plot, index)) }
    }
  }

  (_, id, _, index) = choices.min() else return false
  @allotments[id].plantings[index].tubers -= 1
  @allotments[id].reserved += 1
  true
}

fn Model.plant_one(edit self, id: VarietyId) -> Bool {
  if @spare(id) == 0 { return false }
  var choices = List<(Positive, PlotId, Size)>()
  for index, Planting { plot, tubers } in @allotments[id].plantings {
    if @empty(plot) > 0 { choices.push((tubers, plot, index)) }
  }

  (_, _, index) = choices.min() else return false
  @allotments[id].plantings[index].tubers += 1
  @allotments[id].reserved -= 1
  true
}

fn Model.may_grow(self, id: VarietyId, plot: PlotId) -> Bool {
  @start.survey.varieties[id].permitted.has(@start.survey.plots[plot].community)
    and @start.suitable[id].has(plot)
}

fn Model.spare(self, id: VarietyId) -> Int {
  @allotments[id].reserved - @start.survey.varieties[id].reserve
}

fn Model.empty(self, plot: PlotId) -> Int {
  @start.survey.plots[plot].capacity - @allotments.sum(allotment => {
    allotment.plantings.sum(planting => if planting.plot == plot { planting.tubers } else { 0 })
  })
}

fn Model.exposed_to(self, id: VarietyId) -> Set<ZoneId> {
  var zones = Set<ZoneId>()
  for zone in 0..@start.survey.zones.size {
    if @allotments[id].plantings.all(each => @start.survey.plots[each.plot].zones.has(zone)) {
      zones.add(zone)
    }
  }

  zones
}
