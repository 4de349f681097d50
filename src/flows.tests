import ./circuit { Peak }
import ./equipment { Pump }
import ./fixtures/networks { Camp, Duty, Part, Run, hazen_williams, network_of }
import ./network { Network }
import ./supply

fn solved(whole: Network, factor: F64 = 1.0, coefficient: F64 = 10.667) -> Estimate {
  Solver(Circuit.of(whole, hazen_williams, Peak { factor, coefficient })).solve()
}

test "a pipe loses what the textbook says" {
  // 10.667 * 100 m * (0.002 m3/s / 140)^1.852 / (0.05 m)^4.871 is 2.467 m.
  heads = solved(network_of([:tank(0), :pipe(0, 1, 100), :tap(1, 43_200)]), 4.0).heads
  expect heads[..2].map(head => head.to_fixed(3)) == ["22.000", "19.533"]
}

// Checks the answer against the laws of pipes, valves and pumps, which allow only one set of flows.
fn check_laws(whole: Network, factor: F64) {
  estimate = solved(whole, factor)
  heads = estimate.heads
  is_wet = supply.of_nodes(whole).map(node => node is :supplied)
  pipes = whole.pipes.filter(pipe => is_wet[pipe.from])
  devices = whole.devices.filter(link => is_wet[link.from] and not link.device.is_closed)
  expect estimate.flows.size == pipes.size + devices.size

  // A tiny pump under a large demand can lose millions of meters, which floats hold less exactly.
  margin = 1e-6 + 1e-13 * heads.sum(head => head.abs())
  var left = List.filled(whole.nodes.size, 0.0)
  for at, pipe in pipes {
    (flow, size) = (estimate.flows[at], pipe.dimensions)
    loss = 10.667 * size.length_m * (flow.abs() / size.roughness).pow(1.852)
      / (size.diameter_mm / 1000.0).pow(4.871)
    expect (heads[pipe.from] - heads[pipe.to] - loss * flow.sign()).abs() < margin
    left[pipe.from] -= flow
    left[pipe.to] += flow
  }

  for at, link in devices {
    (flow, drop) = (estimate.flows[pipes.size + at], heads[link.from] - heads[link.to])
    match link.device.mechanism {
      :valve(valve) => {
        velocity = flow / (3.141592653589793 / 4.0 * (link.diameter_mm / 1000.0).powi(2))
        loss = valve.loss_coefficient * velocity * velocity / (2.0 * 9.81)
        expect (drop - loss * flow.sign()).abs() < margin
      }
      :pump(pump) => {
        gain = pump.head_m * (4.0 - (flow * 1000.0 / pump.flow_lps).powi(2)) / 3.0
        expect flow > -1e-12
        expect (drop + gain).abs() < margin or (flow == 0.0 and -drop > gain)
      }
    }

    left[link.from] -= flow
    left[link.to] += flow
  }

  for placed in whole.taps {
    if is_wet[placed.node] {
      left[placed.node] -= factor * F64(placed.tap.liters_per_day) / 86.4e6
    }
  }

  for placed in whole.tanks {
    expect heads[placed.node] == placed.tank.elevation_m + placed.tank.level_m
    left[placed.node] = 0.0
  }

  // A float can't hold the flow of a very wide, short pipe between two tanks to 1e-12.
  rounding = 16.0 * F64.epsilon() * estimate.flows.sum(flow => flow.abs())
  expect left.all(flow => flow.abs() < 1e-12 + rounding)
}

test "the flows and heads obey every law" (camp: Camp) {
  check_laws(camp.network(), each(1.0, 100.0))
}

test "water runs from a high tank to a low one, though nothing is drawn" {
  var whole = network_of([:tank(0), :pipe(0, 1, 30), :valve(1, 2), :pipe(2, 3, 10), :tank(3)])
  whole.tanks[1].tank.elevation_m = 12.0
  expect solved(whole).heads[1].to_fixed(6) == "16.000000"
}

test "there's no answer if the flows are endless, or the heads too large to be right" {
  var shorted = network_of([:tank(0), :valve(0, 1), :tank(1)])
  shorted.tanks[1].tank.elevation_m = 12.0
  expect solved(shorted) fails Unsolved {}

  line = network_of([:tank(0), :pipe(0, 1, 100), :tap(1, 43_200)])
  expect solved(line, coefficient: each(1e16, 1e308)) fails Unsolved {}
}

test "a pump stalls if it can't lift water to the tank above it" {
  var whole = network_of([:tank(0), :pump(0, 1), :pipe(1, 2, 50), :tank(2), :tap(1, 0)])
  whole.tanks[1].tank.elevation_m = 100.0
  expect solved(whole).heads[1].to_fixed(6) == "102.000000"
}

test "where nothing is drawn, the head is that of the strongest pump that leads there" {
  inlets: List<Part> = [:tank(0), :pump(0, 1), :pump(0, 2), :pipe(1, 2, 9)]
  var whole = network_of(inlets + [:pump(2, 3), :pipe(3, 4, 9), :tank(4)])
  whole.tanks[1].tank.elevation_m = 500.0
  whole.devices[each(0, 1)].device.mechanism = :pump(Pump { flow_lps: 1.0, head_m: 60.0 })
  expect solved(whole).heads[1].to_fixed(6) == "102.000000"
}

test "a network that's mostly pumps obeys every law" (
  camp: Camp,
  in_tree: [Duty?; 9],
  in_loops: [Duty; 4],
) {
  check_laws(camp.with_pumps(in_tree, in_loops).network(), each(1.0, 100.0))
}

test "pumps that a whole Newton step would stall in turn, for ever, are solved" {
  plain = Run { is_short: false, centimeters: 0, diameter: :medium, fitted: none }
  thin = Run { ..plain, diameter: :thin }
  var camp = Camp {
    tree: [(0, plain); 9],
    more_runs: [none; 4],
    decimeters_up: [0; 10],
    liters: [none; 10],
    more_tanks: [none; 2],
  }

  camp.tree[1].1.fitted = :pump(duty(7, 0))
  camp.tree[2] = (2, Run { ..plain, diameter: :huge })
  camp.tree[5].1.fitted = :pump(duty(15, 0))
  camp.tree[7] = (6, Run { ..plain, diameter: :huge })
  back = Duty { ..duty(19, 0), is_reversed: true }
  camp.more_runs[1] = (6, 2, Run { ..thin, centimeters: 2577, fitted: :pump(back) })
  camp.more_runs[2] = (6, 2, Run { ..thin, centimeters: 3367, fitted: :pump(duty(11, 1)) })
  camp.liters[3] = 421
  camp.liters[8] = 522
  check_laws(camp.network(), 100.0)
}

fn duty(deciliters_per_second: u8, head_m: u8) -> Duty {
  Duty { deciliters_per_second, head_m, is_reversed: false }
}
