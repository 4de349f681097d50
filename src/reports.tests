import ./assemble { Assembled, assemble }
import ./drawings { survey_of }
import ./networks { hazen_williams }

fn camp() -> Assembled {
  pipes = "pipe a 0,0 50,0; pipe b 50.4,0 90.4,0; pipe spur 20,0 20,4; "
  assemble(survey_of(pipes + "tank k 0,0; tap s 20,4; tap t 90.4,0; tap lost -5,-7"), 1.0)
}

fn Table.lines(self) -> List<Text> { @rows.map(row => row.join(",")) }

test "old pipes and taps are traced to the model" {
  model = simplify.simplify(camp().network, hazen_williams, simplify.Goal { trim_m: 10.0 })
  names = Names.of(model.network)
  expect pipe_map(model, names).lines() == [
    "a,0.00,20.00,P1,kept",
    "a,20.00,50.00,P2,combined",
    "b,0.00,40.00,P2,combined",
    "spur,0.00,4.00,,trimmed dead end",
  ]
  expect tap_map(model.network, names).lines() == ["s,100,J1", "t,100,J2", "lost,100,J3"]
}

test "dry taps and repairs are listed with their places" {
  expect unsupplied_taps(camp().network, :meters).lines()
    == ["lost,100,no pipe within reach,-5.000,-7.000"]
  expect repairs(camp().findings, :meters).lines() == [
    "branch joined,pipe spur + pipe a,0.00,20.000,0.000",
    "ends joined,pipe a + pipe b,0.40,50.000,0.000",
    "no pipe within reach,tap lost,,-5.000,-7.000",
  ]
}

test "an id can't run as a formula" {
  table = Table { header: ["tap", "x"], rows: [["=1+1", "-5.000"]] }
  expect csv.rows(table.to_csv(), ',')[1] == ["'=1+1", "-5.000"]
}
