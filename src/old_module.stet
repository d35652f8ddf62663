// Calls the old Python module, legacy/seed_placement.py, through old_module.py. Nothing is proved
// about Python, so its plan is checked before it's used.
import ./plan { Allotment, Plan }
import ./survey { Plot, PlotId, Survey, Variety }

// Each answer has one item for each variety. The time that they take grows with the survey, which
// has no limit on its size.
pub port OldModule {
  suitable_plots(varieties: [Variety], plots: [Plot]) readonly -> List<Set<PlotId>>
  place(varieties: [Variety], plots: [Plot]) readonly -> List<Allotment>
}

pub fn nearest_plan(survey: Survey) -> Plan {
  claim if succeeds { identical(result.survey, survey) }

  // The plan that the new one is compared with is Python's own, and so is the altitude check.
  claim if succeeds { OldModule.place returned result.allotments }
  claim if succeeds { OldModule.suitable_plots returned result.suitable }

  // Python is asked about this survey, and all of it.
  claim before OldModule.place(varieties, plots) { is_all_of(survey, varieties, plots) }
  claim before OldModule.suitable_plots(varieties, plots) { is_all_of(survey, varieties, plots) }

  suitable = OldModule.suitable_plots(survey.varieties, survey.plots)
  Plan.checked(survey, suitable, OldModule.place(survey.varieties, survey.plots))
}

spec fn is_all_of(survey: Survey, varieties: [Variety], plots: [Plot]) -> Bool {
  identical(varieties, survey.varieties[..]) and identical(plots, survey.plots[..])
}
