import ./networks { network_of }

test "every kind of part is written" {
  var network =
    network_of([:tank(0), :pump(0, 1), :pipe(1, 2, 80), :closed_valve(2, 3), :tap(3, 1205)])
  network.nodes[3].elevation_m = 12.5
  expect format(network, Names.of(network), :meters, "H-W") == """
    [JUNCTIONS]
    ;ID Elevation Demand
    J1 0 0.000 ;elevation unknown
    J2 0 0.000 ;elevation unknown
    J3 12.500 1.205

    [TANKS]
    ;ID Elevation InitLevel MinLevel MaxLevel Diameter MinVol
    0 20 2 0 2 4 0 ;0

    [PIPES]
    ;ID Node1 Node2 Length Diameter Roughness
    P1 J1 J2 80.000 50.0000 140

    [PUMPS]
    ;ID Node1 Node2 Parameters
    1 0 J1 HEAD 1 ;1

    [VALVES]
    ;ID Node1 Node2 Diameter Type Setting
    3 J2 J3 50 TCV 0 ;3

    [STATUS]
    ;ID Status
    3 Closed

    [CURVES]
    ;ID Flow Head
    1 172.8000 30

    [OPTIONS]
    ;Option Value
    Units CMD
    Headloss H-W

    [COORDINATES]
    ;Node X Y
    J1 1.000 0.000
    J2 2.000 0.000
    J3 3.000 0.000
    0 0.000 0.000

    [END]

    """
}
