import sim
import tasks
import ./fixtures/networks { Part, network_of }

test "taps and other pipes follow a node that's merged" {
  original = network_of([:pipe(0, 1, 5), :pipe(1, 2, 5), :pipe(2, 3, 5), :tap(2, 40)])
  var skeleton = Skeleton(original)
  skeleton.contract(1, 2)
  skeleton.contract(0, 1)
  left = skeleton.network(original.pipes)
  expect left.pipes.map(pipe => (pipe.from, pipe.to)) == [(0, 3)]
  expect left.taps[0].node == 0
}

test "twins and loops can be removed" {
  var skeleton = Skeleton(network_of([:pipe(0, 1, 5), :pipe(1, 0, 5), :pipe(1, 1, 5)]))
  skeleton.remove_twin(1, 0)
  expect skeleton.remove_if_loop(2)
  expect not skeleton.remove_if_loop(0)
  expect skeleton.is_live == [true, false, false]
}

test "a step that would break a rule is stopped" {
  sim.allow_panics(1)
  mistake = each(0..5)
  expect tasks.isolated(() => {
    parts: List<Part> = [:pipe(0, 1, 5), :pipe(0, 2, 5), :valve(1, 3), :tank(2), :tap(0, 9)]
    var skeleton = Skeleton(network_of(parts))
    match mistake {
      0 => skeleton.contract(0, 1)  // A valve's side.
      1 => skeleton.contract(1, 2)  // A tank.
      2 => skeleton.contract(0, 4)  // A node that the pipe doesn't reach.
      3 => skeleton.contract(1, 0)  // A tap into a tank.
      else => skeleton.remove_twin(0, 1)
    }
  }) fails tasks.StopReport { .. }
}
