import ./fixtures/drawings { tee }
import ./fixtures/repairs { seats_in }

test "a point sits on the nearest line within reach" {
  expect seats_in("{tee}; tap s 4,0.9; valve v 10,0.3; tap t 4,1.1") == "main 4, branch 0.3, none"
}

test "a valve is refused if the pipe that it names is out of reach" {
  expect seats_in("{tee}; valve v 3,0 branch")
    == "valve v has no pipe branch within reach. Move it, or raise --snap"
}
