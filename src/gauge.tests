import ./fixtures/networks { Part, hazen_williams, network_of }

// The head is 22 m at the tank, and falls by 2.47 m to node 1 and by 0.68 m more to node 2.
fn line(max_shift_m: F64, more: [Part] = [], grounds_m: [F64] = []) -> Gauge {
  parts: List<Part> = [
    :tank(0),
    :pipe(0, 1, 100),
    :pipe(1, 2, 100),
    :tap(1, 21_600),
    :tap(2, 21_600),
  ]
  var whole = network_of(parts + more)
  for node, meters in grounds_m { whole.nodes[node].elevation_m = meters }
  Gauge(whole, hazen_williams, Peak { factor: 4.0, coefficient: 10.667 }, max_shift_m)
}

test "a trim is judged by the loss and the rise along it" {
  for (max_shift_m, tip_m, is_allowed) in [
    (0.69, 0.0, true),
    (0.68, 0.0, false),
    (0.02, -0.7, true),
    (1.0, -1.7, false),
  ] {
    var gauge = line(max_shift_m, grounds_m: [0.0, 0.0, tip_m])
    expect gauge.try_trim(2, 1) == is_allowed
  }
}

test "a shift may equal the bound, and steps add up" {
  spurs: List<Part> = [:pipe(2, 3, 1), :pipe(3, 4, 1), :tap(4, 0)]
  var gauge = line(1.0, spurs, [0.0, 0.0, 0.0, 0.1, 1.1])
  expect gauge.try_trim(4, 3)
  expect not gauge.try_trim(3, 2)
}

test "a move is judged by the taps that stay, too" {
  // The tap that moves goes down as far as the head then falls, but the other loses 1.78 m.
  var gauge = line(1.7, grounds_m: [0.0, 0.0, -2.47])
  expect not gauge.try_move(1, 2, 21_600)
  gauge = line(1.8, grounds_m: [0.0, 0.0, -2.47])
  expect gauge.try_move(1, 2, 21_600)
}

test "taps with no supply may go anywhere" {
  var gauge = line(0.01, [:pipe(3, 4, 9), :pipe(4, 5, 9), :tap(4, 9000)], [0.0, 0.0, 0.0, 50.0])
  expect gauge.try_move(4, 3, 9000)
}
