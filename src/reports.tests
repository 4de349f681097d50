import ./assemble { Assembled, assemble }
import ./fixtures/drawings { survey_of }
import ./fixtures/networks { hazen_williams, network_of }

fn camp() -> Assembled {
  pipes = "pipe a 0,0 50,0; pipe b 50.4,0 90.4,0; pipe spur 20,0 20,4; "
  assemble(survey_of(pipes + "tank k 0,0; tap s 20,4; tap t 90.4,0; tap lost -5,-7"), 1.0)
}

fn Table.lines(self) -> List<Text> { @rows.map(row => row.join(",")) }

test "old pipes and taps are traced to the model" {
  model = simplify.simplify(camp().network, hazen_williams, simplify.Goal { trim_m: 10.0 })
  names = Names.of(model.network)
  expect pipe_map(model, names).lines() == [
    "a,0.00,20.00,P1,kept",
    "a,20.00,50.00,P2,combined",
    "b,0.00,40.00,P2,combined",
    "spur,0.00,4.00,,trimmed dead end",
  ]
  expect tap_map(model.network, names).lines() == ["s,100,J1", "t,100,J2", "lost,100,J3"]
}

test "dry taps and repairs are listed with their places" {
  expect unsupplied_taps(camp().network, :meters).lines()
    == ["lost,100,no pipe within reach,-5.000,-7.000"]
  expect repairs(camp().findings, :meters).lines() == [
    "branch joined,pipe spur + pipe a,0.00,20.000,0.000",
    "ends joined,pipe a + pipe b,0.40,50.000,0.000",
    "no pipe within reach,tap lost,,-5.000,-7.000",
  ]
}

test "an id can't run as a formula" {
  table = Table { header: ["tap", "x"], rows: [["=1+1", "-5.000"]] }
  expect csv.rows(table.to_csv(), ',')[1] == ["'=1+1", "-5.000"]
}

test "of pressures that print the same, the first supplied tap's is named" {
  whole = network_of([:tap(0, 1), :tap(1, 1), :tap(2, 1), :tap(3, 1)])
  readings: List<Reading?> = [
    none,
    Reading { mapped_m: 0.004, model_m: 0.002 },
    Reading { mapped_m: -0.004, model_m: -1.001 },
    Reading { mapped_m: 3.0, model_m: 4.004 },
  ]
  expect pressure_lines(whole, readings)
    == ["Lowest pressure at peak: 0.00 m, at tap 1", "Largest shift in pressure: 1.00 m, at tap 2"]
  expect tap_map(whole, Names.of(whole), readings).lines()
    == ["0,1,J1,,,", "1,1,J2,0.00,0.00,0.00", "2,1,J3,0.00,-1.00,-1.00", "3,1,J4,3.00,4.00,1.00"]
  expect pressure_lines(whole, [none, none, none, none]).is_empty()
}
