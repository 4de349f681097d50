fn spot(line: Size, station: F64) -> Spot { Spot { line, station } }

test "spots that touch share a mark" {
  var joints = Joints([10.0])
  for station in [7.0, 3.0, 3.005, 9.995] { _ = joints.mark(spot(0, station)) }
  expect joints.marks[0].map(mark => mark.station) == [0.0, 3.0, 7.0, 10.0]
}

test "only a fitting joins two sides, even by way of an end" {
  var joints = Joints([10.0, 10.0, 10.0])
  expect not joints.join(spot(0, 5.0), spot(1, 5.0))
  expect joints.join(spot(2, 0.0), spot(0, 5.0))
  expect not joints.join(spot(2, 0.0), spot(1, 5.0))
  joints.join_by_fitting(spot(0, 5.0), spot(1, 5.0))
  expect joints.at(spot(2, 0.0)).sides.size == 2
}

test "distance is measured along lines and through joints" {
  var joints = Joints([10.0, 1.0, 10.0])
  expect not joints.is_within(spot(0, 4.0), spot(2, 2.0), 100.0)
  expect joints.join(spot(1, 0.0), spot(0, 5.0))
  expect joints.join(spot(1, 1.0), spot(2, 0.0))
  expect joints.is_within(spot(0, 4.0), spot(2, 2.0), 4.0)
  expect not joints.is_within(spot(0, 4.0), spot(2, 2.0), 3.9)
}
