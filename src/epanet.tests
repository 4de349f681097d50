import ./equipment { Pump }
import ./fixtures/networks { network_of }
import ./resistance { Dimensions }

test "every kind of part is written" {
  var network =
    network_of([:tank(0), :pump(0, 1), :pipe(1, 2, 80), :closed_valve(2, 3), :tap(3, 1205)])
  network.nodes[3].elevation_m = 12.5
  expect format(network, Names.of(network), :meters, "H-W") == """
    [JUNCTIONS]
    ;ID Elevation Demand
    J1 0 0.000 ;elevation unknown
    J2 0 0.000 ;elevation unknown
    J3 12.500 1.205

    [TANKS]
    ;ID Elevation InitLevel MinLevel MaxLevel Diameter MinVol
    0 20 2 0 2 4 0 ;0

    [PIPES]
    ;ID Node1 Node2 Length Diameter Roughness
    P1 J1 J2 80.000 50.0000 140

    [PUMPS]
    ;ID Node1 Node2 Parameters
    1 0 J1 HEAD 1 ;1

    [VALVES]
    ;ID Node1 Node2 Diameter Type Setting
    3 J2 J3 50 TCV 0 ;3

    [STATUS]
    ;ID Status
    3 Closed

    [CURVES]
    ;ID Flow Head
    1 172.8000 30

    [OPTIONS]
    ;Option Value
    Units CMD
    Headloss H-W

    [COORDINATES]
    ;Node X Y
    J1 1.000 0.000
    J2 2.000 0.000
    J3 3.000 0.000
    0 0.000 0.000

    [END]

    """
}

test "the network as it's written has the numbers that are in the file" {
  var network = network_of([:tank(0), :pump(0, 1), :pipe(1, 2, 80)])
  network.nodes[2].elevation_m = 12.3456
  network.pipes[0].dimensions.length_m = 0.0125001
  network.pipes[0].dimensions.diameter_mm = 1.23456
  network.devices[0].device.mechanism = :pump(Pump { flow_lps: 0.0010005, head_m: 1.23456 })
  file = format(network, Names.of(network), :meters, "H-W")
  written = as_written(network)
  expect file.contains("J2 12.346 ") and written.nodes[2].elevation_m == 12.346
  expect file.contains("J2 0.013 1.2346 140")
  expect written.pipes[0].dimensions
    == Dimensions { length_m: 0.013, diameter_mm: 1.2346, roughness: 140.0 }
  expect file.contains("1 0.0864 1.23456")
  expect written.devices[0].device.mechanism
    == :pump(Pump { flow_lps: 0.0864 / 86.4, head_m: 1.23456 })
}

test "more places can be written" {
  var network = network_of([:tank(0), :pump(0, 1), :pipe(1, 2, 80)])
  network.nodes[2].elevation_m = 12.3456789
  file = format(network, Names.of(network), :meters, "H-W", Places.with_extra(3))
  expect file.contains("J2 12.345679 0.000") and file.contains("J2 80.000000 50.0000000 140")
  expect file.contains("1 172.8000000 30")
  expect as_written(network, Places.with_extra(3)).nodes[2].elevation_m == 12.345679
}
