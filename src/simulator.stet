// Simulates outages, and remembers their trajectories within a memory budget.
import lru
import ./thermal {
  AirCelsius, Constants, Load, StartCount, StartIndex, Trajectory, outage_hours, outage_length,
  simulate_outage, simulate_worst,
}
import ./window { longest_outage_hours }

// The air's temperature in each hour, from the first start to the end of the last start's outage.
pub type Ambient = List<AirCelsius>

// What a remembered trajectory is charged. Its hours take up to 384 bytes, and its place in the
// cache's tables about 160, or three times that at the moment when those tables double.
pub const trajectory_bytes = 1024

// What a cache is charged for being in use at all. The allocator takes memory in blocks of several
// kilobytes, so the first few trajectories cost more than their own charge.
pub const reserved_bytes = 8 * 1024

// All that a trajectory depends on, apart from the load. `design` and `profile` are positions in a
// Setup's lists, and `prior_load` sets the design's starting state.
pub data Outage { design: Size, profile: Size, prior_load: Load }

data Run { outage: Outage, load: Load }

// What a Simulator is given when it's made. Nothing changes it afterward.
pub data Setup {
  designs: List<Constants>,
  profiles: List<Ambient>,
  start_count: StartCount,
  budget: Size,  // in bytes
}

// A trajectory holds the worst of all the starts. So several starts take no more of the budget than
// one does, where a trajectory for each would push the others' out before they were used again.
pub type Simulator {
  pub readonly setup: Setup,
  pub readonly simulated: Int = 0,
  pub readonly reused: Int = 0,
  cache: lru.Lru<Run, Trajectory>,
}
  // No trajectory is longer than its charge allows for.
  claim every air in @setup.profiles {
    0 <= outage_length(air, @setup.start_count) <= longest_outage_hours
  }

  // Each remembered trajectory is the one that its own key would simulate.
  claim every entry in @cache.entries {
    entry.key.outage.design < @setup.designs.size
      and entry.key.outage.profile < @setup.profiles.size
      and identical(entry.value, fresh_trajectory(@setup, entry.key.outage, entry.key.load))
  }

  // The memory budget is never exceeded.
  claim @cache.entries.size == 0
    or reserved_bytes + @cache.entries.size * trajectory_bytes <= @setup.budget
  claim lru.is_well_formed(@cache) and lru.is_within_limits(@cache)
  claim @cache.max_weight <= max(@setup.budget - reserved_bytes, 0)
  claim @cache.max_entries == max((@setup.budget - reserved_bytes) / trajectory_bytes, 1)

// What simulating the outage gives, with no cache.
pub spec fn fresh_trajectory(setup: Setup, outage: Outage, load: Load) -> Trajectory {
  require outage.design < setup.designs.size, outage.profile < setup.profiles.size
  require outage_length(setup.profiles[outage.profile], setup.start_count) >= 0

  (constants, air) = (setup.designs[outage.design], setup.profiles[outage.profile])
  simulate_worst(constants, air, setup.start_count, outage.prior_load, load)
}

pub fn Simulator.new(
  take designs: List<Constants>,
  take profiles: List<Ambient>,
  budget: Size,
  start_count: StartCount = 1,
) -> Simulator {
  require profiles.all(air => 0 <= outage_hours(air, start_count) <= longest_outage_hours)

  claim identical(result.setup, Setup {
    designs: old designs,
    profiles: old profiles,
    start_count,
    budget,
  })

  room = max(budget - reserved_bytes, 0)
  cache: lru.Lru<Run, Trajectory> =
    lru.Lru.new(max_entries: room / trajectory_bytes, max_weight: room)
  Simulator { setup: Setup { designs, profiles, start_count, budget }, cache }
}

pub fn Simulator.bytes_used(self) -> Int {
  claim result <= @setup.budget

  if @cache.entries.is_empty() {
    0
  } else {
    reserved_bytes + @cache.entries.size * trajectory_bytes
  }
}

pub fn Simulator.summary(self) -> Text {
  "{@simulated} trajectories simulated, {@reused} reused, "
    + "{@bytes_used()} of {@setup.budget} bytes used"
}

// True if the outage's design and profile are known, and the profile lasts this many hours from
// every start.
pub fn Simulator.covers(self, outage: Outage, hours: Size) -> Bool {
  outage.design < @setup.designs.size
    and outage.profile < @setup.profiles.size
    and hours <= outage_hours(@setup.profiles[outage.profile], @setup.start_count)
}

pub fn Simulator.trajectory(edit self, outage: Outage, load: Load) -> Trajectory {
  require outage.design < @setup.designs.size, outage.profile < @setup.profiles.size

  claim identical(result, fresh_trajectory(@setup, outage, load))
  claim identical(@setup, old @setup)

  run = Run { outage, load }
  if @cache.find_index(run) is some(index) {
    @reused += 1
    return @cache.entries[index].value
  }

  @simulated += 1
  (constants, air) = (@setup.designs[outage.design], @setup.profiles[outage.profile])
  hours = simulate_worst(constants, air, @setup.start_count, outage.prior_load, load)

  // A budget that's too small for one trajectory keeps none.
  _ = @cache.put(run, hours, weight: trajectory_bytes)
  hours
}

// The first `hours` of the outage from just one start. It isn't remembered.
pub fn Simulator.simulate_from(
  self,
  start_index: StartIndex,
  outage: Outage,
  load: Load,
  hours: Size,
) -> Trajectory {
  require start_index < @setup.start_count, @covers(outage, hours)

  air = @setup.profiles[outage.profile][start_index..start_index + hours]
  simulate_outage(@setup.designs[outage.design], air, outage.prior_load, load)
}
