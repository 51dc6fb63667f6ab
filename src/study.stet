// Rates a transformer in each of a run's profiles and windows.
part proofs/ratings

import ./fleet { Transformer }
import ./rating { Limits, LoadRange, Question, highest_loads, worst_start }
import ./simulator { Outage, Setup, Simulator }
import ./starts { StartHours }
import ./thermal { Load, Positive, StartIndex }
import ./window { Window }

// What all the tables of a run have in common.
pub data Study {
  profile_names: List<Text>,  // in the order of the Simulator's profiles
  windows: List<Window>,
  allowance: Positive,
  range: LoadRange,
  start_hours: StartHours = [1],
  is_start_chosen: Bool = false,  // The title only names a start that the planner chose.
}

// What a study finds for one transformer, with a row for each profile and a column for each window.
pub data Ratings {
  loads: List<List<Load?>>,
  worst_starts: List<List<StartIndex?>>?,  // With only one start, there's none to pick out.
}

pub fn Study.rate(self, transformer: Transformer, edit simulator: Simulator) -> Ratings {
  require simulator.setup.start_count == @start_hours.size

  claim @are_ratings(old simulator.setup, transformer, result)
  claim identical(simulator.setup, old simulator.setup)

  loads = @loads_for(transformer, edit simulator)
  worst_starts = if @start_hours.size > 1 {
    some(@worst_starts_for(transformer, loads, simulator))
  } else {
    none
  }

  Ratings { loads, worst_starts }
}

fn Study.loads_for(self, transformer: Transformer, edit simulator: Simulator) -> List<List<Load?>> {
  require simulator.setup.start_count == @start_hours.size

  claim @are_loads(old simulator.setup, transformer, result)
  claim identical(simulator.setup, old simulator.setup)

  limits = @limits_for(transformer)
  var loads = List<List<Load?>>()
  for profile in 0..@profile_names.size {
    invariant loads.size == profile

    outage = outage_of(transformer, profile)
    loads.push(highest_loads(edit simulator, outage, limits, @windows, @range))
  }

  loads
}

fn Study.worst_starts_for(
  self,
  transformer: Transformer,
  loads: [List<Load?>],
  simulator: Simulator,
) -> List<List<StartIndex?>> {
  require simulator.setup.start_count == @start_hours.size
  claim if @are_loads(simulator.setup, transformer, loads) {
    @are_worst_starts(simulator.setup, transformer, loads, result)
  }

  limits = @limits_for(transformer)
  List.filled_by(loads.size, profile => List.filled_by(@windows.size, column => {
    (outage, load) = (outage_of(transformer, profile), loads[profile][column])
    worst_start(simulator, outage, limits, @windows[column], @range, load)
  }))
}

fn Study.limits_for(self, transformer: Transformer) -> Limits {
  Limits { hot_spot: transformer.hot_spot_limit, allowance: @allowance }
}

fn outage_of(transformer: Transformer, profile: Size) -> Outage {
  Outage { design: transformer.design, profile, prior_load: transformer.prior_load }
}
