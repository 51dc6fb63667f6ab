import sim
import tasks
import ./options { default_budget }
import ./samples { pole, steady_air }

const designs: List<Constants> = [pole, Constants { ..pole, top_oil_rise: 45.0 }]
const profiles: List<Ambient> = [steady_air(30.0, 24), steady_air(-5.0, 24)]
const outage = Outage { design: 0, profile: 0, prior_load: 1000 }

// With two values for each part of a key, requests often differ in just one part.
type Choice = Int where 0 <= it <= 1
data Request { design: Choice, profile: Choice, prior_load: Choice, load: Choice }
type SmallBudget = Int where 0 <= it <= reserved_bytes + 20_000

test "a remembered trajectory equals a fresh one" (requests: List<Request>, budget: SmallBudget) {
  var simulator = Simulator.new(designs, profiles, budget)
  for request in requests {
    (prior_load, load) = (request.prior_load * 800, request.load * 800)
    asked = Outage { design: request.design, profile: request.profile, prior_load }
    expect simulator.trajectory(asked, load)
      == simulate_outage(designs[asked.design], profiles[asked.profile], prior_load, load)
    expect simulator.bytes_used() <= budget
  }
}

test "with several starts, a remembered trajectory equals a fresh one" (
  requests: List<Request>,
  budget: SmallBudget,
) {
  airs: List<Ambient> = [
    List.filled_by(30, hour => F64(hour)),
    List.filled_by(9, hour => F64(-hour)),
  ]
  var simulator = Simulator.new(designs, airs, budget, start_count: 7)
  for request in requests {
    (prior_load, load) = (request.prior_load * 800, request.load * 800)
    asked = Outage { design: request.design, profile: request.profile, prior_load }
    expect simulator.trajectory(asked, load)
      == simulate_worst(designs[asked.design], airs[asked.profile], 7, prior_load, load)
    expect simulator.bytes_used() <= budget
  }
}

test "a full budget forgets the trajectory that was used longest ago" {
  var simulator = Simulator.new(designs, profiles, reserved_bytes + 2 * trajectory_bytes)
  for load in [1, 2, 1, 3, 1] { _ = simulator.trajectory(outage, load) }
  expect (simulator.simulated, simulator.reused) == (3, 2)

  _ = simulator.trajectory(outage, 2)
  expect simulator.simulated == 4
}

test "a budget too small for one trajectory keeps none" {
  budget = each(0, trajectory_bytes - 1, reserved_bytes, reserved_bytes + trajectory_bytes - 1)
  var simulator = Simulator.new(designs, profiles, budget)
  for _ in 0..2 { _ = simulator.trajectory(outage, 1500) }
  expect (simulator.reused, simulator.bytes_used()) == (0, 0)
}

// The runtime rounds a small memory limit up, so this much is added to each limit and then used up.
const ballast_bytes = 64 * 1024

fn fill_within(memory: Size, budget: Size) -> Int {
  tasks.isolated(limits: tasks.Limits { memory: memory + ballast_bytes }, () => {
    ballast = List.filled(ballast_bytes, u8(0))
    var simulator = Simulator.new(designs, profiles, budget)
    for load in 0..2 * budget / trajectory_bytes { _ = simulator.trajectory(outage, load) }
    expect ballast.size == ballast_bytes
    simulator.bytes_used()
  })
}

fn expect_to_fit(budget: Size) {
  expect fill_within(memory: budget, budget) == budget

  // This shows that the limit would notice.
  sim.allow_panics(1)
  expect fill_within(memory: budget / 4, budget) fails tasks.StopReport { .. }
}

// Just past a power of two, the cache's tables have the most spare room.
test "the memory that's really allocated fits the budget" {
  expect_to_fit(reserved_bytes + each(1024, 1025, 1537, 4097) * trajectory_bytes)
}

test "the memory that's really allocated fits the smallest budgets that keep anything" {
  expect_to_fit(reserved_bytes + each(1..=70) * trajectory_bytes)
}

test "the memory that's really allocated fits the default budget" { expect_to_fit(default_budget) }
