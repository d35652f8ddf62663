// The counting arguments behind the claims of spread and resize.
part of exposure

pub proof fn count_never_rises(
  before: [Allotment],
  after: [Allotment],
  plots: [Plot],
  zone: ZoneId,
) {
  require after.size == before.size
  require every id, allotment in after {
    if wipes_out(zone, allotment.plantings, plots) { wipes_out(zone, before[id].plantings, plots) }
  }

  claim after.count(allotment => wipes_out(zone, allotment.plantings, plots))
    <= before.count(allotment => wipes_out(zone, allotment.plantings, plots))

  if after.size > 0 {
    count_never_rises(before[..before.size - 1], after[..after.size - 1], plots, zone)
  }
}

pub proof fn total_never_rises(before: [Allotment], after: [Allotment], plots: [Plot]) {
  require after.size == before.size
  require every id, allotment in after { is_no_worse(before[id], allotment, plots) }
  claim after.count(allotment => is_exposed(allotment.plantings, plots))
    <= before.count(allotment => is_exposed(allotment.plantings, plots))

  if after.size > 0 {
    total_never_rises(before[..before.size - 1], after[..after.size - 1], plots)
  }
}

pub proof fn no_count_rises(before: Plan, after: Plan) {
  require identical(after.survey, before.survey)
  require every id, allotment in after.allotments {
    is_no_worse(before.allotments[id], allotment, before.survey.plots)
  }

  claim raises_no_count(before, after)
}

// If only one variety may be worse off, each count rises by no more than that variety adds to it.
pub proof fn counts_with_newcomer(before: Plan, after: Plan, newcomer: Size) {
  require identical(after.survey, before.survey), newcomer < after.allotments.size
  require every id, allotment in after.allotments {
    id == newcomer or is_no_worse(before.allotments[id], allotment, before.survey.plots)
  }

  spec plantings = after.allotments[newcomer].plantings
  spec plots = before.survey.plots
  claim exposed_count(after) <= exposed_count(before) + Int(is_exposed(plantings, plots))
  claim every zone: ZoneId {
    wiped_out_count(after, zone)
      <= wiped_out_count(before, zone) + Int(wipes_out(zone, plantings, plots))
  }
}

// A number that falls with each exchange. A zone counts once for each of its plots, which does no
// harm.
pub spec fn total_threats(allotments: [Allotment], plots: [Plot]) -> Int {
  claim result >= 0

  allotments.sum(allotment => threats_among(zones_of(plots), allotment, plots))
}

spec fn zones_of(plots: [Plot]) -> [ZoneId] {
  claim every plot in plots {
    every zone in plot.zones { result.has(zone) }
  }

  plots.flat_map(plot => plot.zones)
}

spec fn threats_among(zones: [ZoneId], allotment: Allotment, plots: [Plot]) -> Int {
  claim result >= 0

  zones.count(zone => wipes_out(zone, allotment.plantings, plots))
}

pub proof fn threats_fall(before: Plan, after: Plan) {
  require after.allotments.size == before.allotments.size
  require every id, allotment in after.allotments {
    is_no_worse(before.allotments[id], allotment, before.survey.plots)
  }

  require saves_a_variety(before, after)
  claim total_threats(after.allotments, before.survey.plots)
    < total_threats(before.allotments, before.survey.plots)

  total_falls(before.allotments, after.allotments, before.survey.plots)
}

proof fn total_falls(before: [Allotment], after: [Allotment], plots: [Plot]) {
  require after.size == before.size
  require every id, allotment in after { is_no_worse(before[id], allotment, plots) }
  claim total_threats(after, plots) <= total_threats(before, plots)
  claim if (any id in 0..after.size { is_saved(before[id], after[id], plots) }) {
    total_threats(after, plots) < total_threats(before, plots)
  }

  if after.size > 0 {
    last = after.size - 1
    total_falls(before[..last], after[..last], plots)
    prove every zone: ZoneId {
      if wipes_out(zone, before[last].plantings, plots) { zones_of(plots).has(zone) }
    }
  }
}
