import ./circuit { Peak }
import ./network { Network }
import ./networks { Camp, hazen_williams, network_of }
import ./supply

fn solved(whole: Network, factor: F64 = 1.0, coefficient: F64 = 10.667) -> Estimate {
  Solver(Circuit.of(whole, Peak { formula: hazen_williams, coefficient, factor })).solve()
}

test "a pipe loses what the textbook says" {
  // 10.667 * 100 m * (0.002 m3/s / 140)^1.852 / (0.05 m)^4.871 is 2.467 m.
  heads = solved(network_of([:tank(0), :pipe(0, 1, 100), :tap(1, 43_200)]), 4.0).heads
  expect heads[..2].map(head => head.to_fixed(3)) == ["22.000", "19.533"]
}

// Checks the answer against the laws, in the ticket's words. They allow only one set of flows.
fn check_laws(whole: Network, factor: F64) {
  estimate = solved(whole, factor)
  heads = estimate.heads
  is_wet = supply.of_nodes(whole).map(node => node is :supplied)
  pipes = whole.pipes.filter(pipe => is_wet[pipe.from])
  devices = whole.devices.filter(link => is_wet[link.from] and not link.device.is_closed)
  expect estimate.flows.size == pipes.size + devices.size

  var left = List.filled(whole.nodes.size, 0.0)
  for at, pipe in pipes {
    (flow, size) = (estimate.flows[at], pipe.dimensions)
    loss = 10.667 * size.length_m * (flow.abs() / size.roughness).pow(1.852)
      / (size.diameter_mm / 1000.0).pow(4.871)
    expect (heads[pipe.from] - heads[pipe.to] - loss * flow.sign()).abs() < 1e-6
    left[pipe.from] -= flow
    left[pipe.to] += flow
  }

  for at, link in devices {
    (flow, drop) = (estimate.flows[pipes.size + at], heads[link.from] - heads[link.to])
    :valve(valve) = link.device.mechanism else panic("there are no pumps")
    velocity = flow / (3.141592653589793 / 4.0 * (link.diameter_mm / 1000.0).powi(2))
    expect (drop - valve.loss_coefficient * velocity * velocity.abs() / (2.0 * 9.81)).abs() < 1e-6
    left[link.from] -= flow
    left[link.to] += flow
  }

  for placed in whole.taps {
    if is_wet[placed.node] {
      left[placed.node] -= factor * F64(placed.tap.liters_per_day) / 86.4e6
    }
  }

  for placed in whole.tanks {
    expect heads[placed.node] == placed.tank.elevation_m + placed.tank.level_m
    left[placed.node] = 0.0
  }

  expect left.all(flow => flow.abs() < 1e-12)
}

test "the flows and heads obey every law" (camp: Camp) {
  check_laws(camp.network(), each(1.0, 100.0))
}

test "water runs from a high tank to a low one, though nothing is drawn" {
  var whole = network_of([:tank(0), :pipe(0, 1, 30), :valve(1, 2), :pipe(2, 3, 10), :tank(3)])
  whole.tanks[1].tank.elevation_m = 12.0
  expect solved(whole).heads[1].to_fixed(6) == "16.000000"
}

test "there's no answer if the flows are endless, or the heads too large to be right" {
  var shorted = network_of([:tank(0), :valve(0, 1), :tank(1)])
  shorted.tanks[1].tank.elevation_m = 12.0
  expect solved(shorted) fails Unsolved {}

  line = network_of([:tank(0), :pipe(0, 1, 100), :tap(1, 43_200)])
  expect solved(line, coefficient: each(1e16, 1e308)) fails Unsolved {}
}
