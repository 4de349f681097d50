import ./fixtures/drawings { tee }
import ./fixtures/repairs { seats_in }

test "a valve on a tee or a crossing has to say which pipe it's in" {
  expect seats_in("{tee}; valve v 10,0").starts_with("valve v could be in more than one pipe")
  expect seats_in("{tee}; valve v 10,0 branch") == "branch 0"
  expect seats_in("{tee}; valve v 10,0 main").starts_with("valve v is exactly at a branch")

  crossing = "pipe a -9,0 9,0; pipe b 0,-9 0,9"
  expect seats_in("{crossing}; valve v 0,0").starts_with("valve v could be in more than one pipe")
  expect seats_in("{crossing}; valve v 0,0 b") == "b 9"
}

test "a device can be between two pipes, but a pump needs a direction" {
  expect seats_in("pipe a 0,0 9,0; pipe b 9,0 20,0; pump p 9,0") == "a 9"
  opposed = "pipe a 0,0 9,0; pipe b 20,0 9,0"
  expect seats_in("{opposed}; valve v 9,0") == "a 9"
  expect seats_in("{opposed}; pump p 9,0").contains("opposite directions")
  expect seats_in("{opposed}; pump p 9,0 b") == "b 11"
}

test "a tap has to be plainly on one side of a valve" {
  unclear = "tap t could be on either side of valve v"
  expect seats_in("pipe a 0,0 9,0; valve v 5,0; tap t 5,0.5").starts_with(unclear)
  expect seats_in("pipe a 0,0 9,0; pipe b 9,0 20,0; valve v 9,0; tap t 9,0").starts_with(unclear)
  expect seats_in("pipe a 0,0 9,0; valve v 9.5,0; tap t 9.2,0").starts_with(unclear)
  expect seats_in("pipe a 0,0 9,0; valve v 9,0; tap t 9,0") == "a 9, a 9"
  expect seats_in("pipe a 0,0 9,0; pipe b 9.9,0 20,0; valve v 9.1,0; tap t 9.3,0") == "a 9, a 9"
}

test "a valve in the gap between a branch and its main has to say which pipe it's in" {
  short_tee = "pipe main 0,0 20,0; pipe branch 10,{each("0.8", "1.2")} 10,9"
  expect seats_in("{short_tee}; valve v 10.05,0.3").starts_with("valve v could be in more than one")
  expect seats_in("{short_tee}; valve v 10.05,0.3 branch") == "branch 0"
  expect seats_in("{short_tee}; valve v 10.3,0.05") == "main 10.3"
}

test "a pump anywhere in the gap between two opposed pipes needs a direction" {
  opposed = "pipe a 0,0 9,0; pipe b 20,0 9.5,0"
  expect seats_in("{opposed}; pump p {each("9.2", "9.3")},0").contains("opposite directions")
  expect seats_in("{opposed}; pump p 8.9,0") == "a 8.9"
}

test "a branch isn't joined on the far side of a valve from where it crosses" {
  branch = each("pipe b 0,-20 0,20; fitting f 0.5,0.2", "pipe b -20,20 0.7,-0.7")
  expect seats_in("pipe a -20,0 20,0; {branch}; valve v 0.3,0")
    .starts_with("valve v could be on either side of a branch")
}

const tied = "tap t is equally near pipe a and pipe b. Move it toward its own pipe"

test "a tap between two pipes is accepted if they lead round within four snap distances" {
  loop_end = "pipe a 0,0 20,0; pipe rung 0,0 0,1.5; pipe b 0,1.5 20,1.5"
  expect seats_in("{loop_end}; tap t 1.25,0.75") == "a 1.25"
  expect seats_in("{loop_end}; tap t 1.27,0.75") == tied
  expect seats_in("{loop_end}; tap t 1.25,0.75; {each("valve", "pump")} d 0,0.75") == tied
}

test "a tie counts if the nearer pipe is within reach" {
  expect seats_in("pipe a 0,0 9,0; pipe b 0,2 9,2; tap t 5,0.998") == tied
  expect seats_in("pipe a 0,0 9,0; pipe b 0,3 9,3; tap t 5,1.5") == "none"
}

test "a tap on a junction is accepted, unless a valve is between its nearest spots" {
  expect seats_in("{tee}; tap t 10,0") == "main 10"
  expect seats_in("{tee}; valve v 10,0.1; tap t 10,-0.5") == "branch 0.1, main 10"
  corner = "pipe a 0,0 20,0; pipe b 10,0.8 10,9"
  expect seats_in("{corner}; tap t 10.75,0.78") == "b 0"
  expect seats_in("{corner}; valve v 10,0.8; tap t 10.8,0.8") == tied
}

test "a tap between two parts of one pipe is refused only if a valve or a pump parts them" {
  hairpin = "pipe a 0,0 20,0 20,1.5 0,1.5; tap t 5,0.75"
  expect seats_in(hairpin) == "a 5"
  expect seats_in("{hairpin}; valve v 20,0.75")
    == "tap t is equally near two parts of pipe a. Move it toward its own pipe"
}

test "tied taps and tanks are listed with the other unclear places" {
  expect seats_in("pipe a -9,0 9,0; pipe b 0,-9 0,9; tank k 0,0; tap t 0.5,0.5; pump p 5,5")
    == [
      "pump p has no pipe within reach. Move it, or raise --snap",
      tied.replace("tap t", "tank k"),
      tied,
    ].join("; ")
}
