// Seasons for tests to draw. They're small and crowded, so that varieties compete for room.
import ./fixtures { blight, frost, hail, plot_of, variety_of }
import ./plan { Allotment, Plan, Planting }
import ./survey { Plot, PlotId, Survey, Variety }

const plot_count = 6

type Spot = Int where 0 <= it < plot_count
type Lot = Int where 1 <= it <= 5
type Slack = Int where 0 <= it <= 2
type Copies = Int where 1 <= it <= 4
type Community = amaru | sacaca | paru_paru

data Field { community: Community, is_in_zone: [Bool; 3], slack: Slack }

// The first `copies` lots are planted, apart from any that repeats a plot. A variety is always
// permitted and suitable where it starts.
data Seed { lots: [(Spot, Lot); 4], copies: Copies, forbidden: Community?, unsuitable: Spot }

pub type Season { fields: [Field; plot_count], seeds: [Seed; 7] }

// Returns a plan whose plots are full, or nearly so.
pub fn Season.plan(self) -> Plan {
  var plots = @fields.map(field => {
    zones = [frost, blight, hail].filter(zone => field.is_in_zone[zone])
    plot_of(field.slack, zones, field.community.name)
  })

  var varieties = List<Variety>(), allotments = List<Allotment>(), suitable = List<Set<PlotId>>()
  for seed in @seeds {
    allotment = Allotment { plantings: seed.plantings(), reserved: 0 }
    for planting in allotment.plantings { plots[planting.plot].capacity += planting.tubers }
    varieties.push(Variety { ..variety_of(allotment.planted()), permitted: seed.permitted(plots) })
    suitable.push(seed.suitable())
    allotments.push(allotment)
  }

  Plan.checked(
    Survey { varieties, plots, zones: ["Frost", "Blight", "Hail"] },
    suitable,
    allotments,
  )
}

fn Seed.plantings(self) -> List<Planting> {
  var plantings = List<Planting>()
  for (plot, tubers) in @lots[..@copies] {
    if plantings.all(earlier => earlier.plot != plot) { plantings.push(Planting { plot, tubers }) }
  }

  plantings
}

fn Seed.permitted(self, plots: [Plot]) -> Set<Text> {
  var permitted = Set<Text>()
  for community in Community.all {
    if community != @forbidden { permitted.add(community.name) }
  }

  for planting in @plantings() { permitted.add(plots[planting.plot].community) }
  permitted
}

fn Seed.suitable(self) -> Set<PlotId> {
  var suitable = Set<PlotId>()
  for spot in 0..plot_count {
    if spot != @unsuitable { suitable.add(spot) }
  }

  for planting in @plantings() { suitable.add(planting.plot) }
  suitable
}

type Extra = Int where 0 <= it <= 5

// More room for a plot, and whether it's in each of three more zones.
data Annex { room: Extra, is_in_zone: [Bool; 3] }

pub type Tangle { annexes: [Annex; plot_count] }

// Returns the plan with six overlapping zones, and with empty places to choose among.
pub fn Tangle.added_to(self, full: Plan) -> Plan {
  var survey = copy full.survey
  survey.zones += ["Flood", "Drought", "Weevil"]
  for id, Annex { room, is_in_zone } in @annexes {
    survey.plots[id].capacity += room
    for at, is_in in is_in_zone {
      if is_in { survey.plots[id].zones.push(full.survey.zones.size + at) }
    }
  }

  Plan.checked(survey, full.suitable, full.allotments)
}

type Spare = Int where 0 <= it <= 6

// What a variety has in store, and how many more copies it should have had.
data Store { reserve: Slack, spare: Spare, missing_copies: Slack }

pub type ShortSeason { season: Season, stores: [Store; 7] }

// Returns a plan that found no room for some of its seed.
pub fn ShortSeason.plan(self) -> Plan {
  full = @season.plan()
  var survey = copy full.survey, allotments = copy full.allotments
  for id, Store { reserve, spare, missing_copies } in @stores {
    allotments[id].reserved = reserve + spare
    survey.varieties[id].stock += reserve + spare
    survey.varieties[id].reserve = reserve
    survey.varieties[id].copies = allotments[id].plantings.size + missing_copies
  }

  Plan.checked(survey, full.suitable, allotments)
}

pub type CrowdedSeason { season: ShortSeason, is_left_out: [Bool; 7] }

// Returns a plan that found no room at all for some varieties.
pub fn CrowdedSeason.plan(self) -> Plan {
  short = @season.plan()
  var survey = copy short.survey, allotments = copy short.allotments
  for id, is_left_out in @is_left_out {
    if not is_left_out { continue }
    for Planting { plot, tubers } in short.allotments[id].plantings {
      survey.plots[plot].capacity -= tubers
    }

    allotments[id] = Allotment { plantings: [], reserved: survey.varieties[id].stock }
  }

  Plan.checked(survey, short.suitable, allotments)
}
