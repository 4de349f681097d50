import ./fixtures/drawings { drawing_of }

fn problems_in(drawing: Drawing, units: Units = :meters) -> List<Text> {
  _ = Survey.of(drawing, units) catch e { return e.problems }
  []
}

test "degrees become meters" {
  survey = Survey.of(drawing_of("tap t 36,30.001; pipe a 36,30 36.001,30"), :degrees)
  expect survey.lines[0].shape.length().to_fixed(1) == "96.5"
  expect survey.points[0].position.y.to_fixed(1) == "110.9"
}

test "an id may be used once for each kind, and problems are reported together" {
  expect problems_in(drawing_of("pipe 1 0,0 0,0; tap 1 0,0; valve 2 0,0; valve 2 1,1"))
    == ["there's more than one valve 2", "pipe 1 has no length"]
  expect problems_in(Drawing {}) == ["the map has no pipes"]
}

test "meters aren't mistaken for degrees" {
  expect problems_in(drawing_of("pipe a 0,0 50,0"), :degrees)[0].ends_with("use --meters")
}

test "demand that would overflow is refused" {
  var drawing = drawing_of("pipe a 0,0 9,0; tap s 0,0; tap t 9,0")
  drawing.points[0].item = :tap(Tap { id: "s", liters_per_day: Int.max_value() })
  expect problems_in(drawing) == ["the total demand is too large to count"]
}
