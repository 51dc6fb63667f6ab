// Simulates outages, and remembers their trajectories within a memory budget.
import lru
import ./thermal { Celsius, Constants, Load, Trajectory, simulate_outage }

pub const longest_outage_hours = 24

// The air's temperature in each hour of an outage.
pub type Ambient = List<Celsius> where it.size <= longest_outage_hours

// What a remembered trajectory is charged. Its hours take up to 384 bytes, and its place in the
// cache's tables about 160, or three times that at the moment when those tables double.
pub const trajectory_bytes = 1024

// All that a trajectory depends on, apart from the load. `design` and `profile` are positions in a
// Simulator's lists, and `prior_load` sets the design's starting state.
pub data Outage { design: Size, profile: Size, prior_load: Load }

data Run { outage: Outage, load: Load }

pub type Simulator {
  pub readonly designs: List<Constants>,
  pub readonly profiles: List<Ambient>,
  pub readonly budget: Size,  // in bytes
  pub readonly simulated: Int = 0,
  pub readonly reused: Int = 0,
  cache: lru.Lru<Run, Trajectory>,
}

pub fn Simulator.new(
  take designs: List<Constants>,
  take profiles: List<Ambient>,
  budget: Size,
) -> Simulator {
  cache: lru.Lru<Run, Trajectory> =
    lru.Lru.new(max_entries: budget / trajectory_bytes, max_weight: budget)
  Simulator { designs, profiles, budget, cache }
}

pub fn Simulator.bytes_used(self) -> Int { @cache.entries.size * trajectory_bytes }

pub fn Simulator.summary(self) -> Text {
  "{@simulated} trajectories simulated, {@reused} reused, {@bytes_used()} of {@budget} bytes used"
}

// True if the outage's design and profile are known, and the profile lasts this many hours.
pub fn Simulator.covers(self, outage: Outage, hours: Size) -> Bool {
  outage.design < @designs.size
    and outage.profile < @profiles.size
    and hours <= @profiles[outage.profile].size
}

pub fn Simulator.trajectory(edit self, outage: Outage, load: Load) -> Trajectory {
  require outage.design < @designs.size, outage.profile < @profiles.size

  run = Run { outage, load }
  if @cache.find_index(run) is some(index) {
    @reused += 1
    return @cache.entries[index].value
  }

  @simulated += 1
  hours =
    simulate_outage(@designs[outage.design], @profiles[outage.profile], outage.prior_load, load)

  // A budget that's too small for one trajectory keeps none.
  _ = @cache.put(run, hours, weight: trajectory_bytes)
  hours
}
