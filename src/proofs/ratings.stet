// Says what a transformer's ratings have to be, for the claims.
part of study

// What a cell has to answer: this transformer's design, limit and prior load, in this profile, with
// the study's allowance.
spec fn Study.question(self, setup: Setup, transformer: Transformer, profile: Size) -> Question {
  Question {
    designs: setup.designs,
    profiles: setup.profiles,
    start_count: @start_hours.size,
    outage: Outage { design: transformer.design, profile, prior_load: transformer.prior_load },
    limits: Limits { hot_spot: transformer.hot_spot_limit, allowance: @allowance },
  }
}

// There's an answer for each profile and window, searched in the study's range. A longer window
// never has a higher one.
spec fn Study.are_loads(
  self,
  setup: Setup,
  transformer: Transformer,
  loads: [List<Load?>],
) -> Bool {
  loads.size == @profile_names.size and every profile, row in loads {
    @question(setup, transformer, profile).is_row(@windows, @range, row)
  }
}

// Each load has the start that sets it.
spec fn Study.are_worst_starts(
  self,
  setup: Setup,
  transformer: Transformer,
  loads: [List<Load?>],
  worst: [List<StartIndex?>],
) -> Bool {
  worst.size == loads.size and every profile, row in worst {
    row.size == @windows.size and row.size == loads[profile].size and every column, named in row {
      @question(setup, transformer, profile)
        .is_worst_start(@windows[column], @range, loads[profile][column], named)
    }
  }
}

// The loads are right, and have their worst starts if, and only if, there are several starts.
pub spec fn Study.are_ratings(
  self,
  setup: Setup,
  transformer: Transformer,
  ratings: Ratings,
) -> Bool {
  @are_loads(setup, transformer, ratings.loads)
    and (ratings.worst_starts is not none) == (@start_hours.size > 1)
    and if ratings.worst_starts is some(worst) {
      @are_worst_starts(setup, transformer, ratings.loads, worst)
    }
}
