// Where the command joins lines, and what repairs.csv says of that.
import server/scenarios { CommandResult }
import ../fixtures/features { closed_valve, fitting, pipe, point, tank, tank_and_stand, tap }
import ../fixtures/tool { run_in_meters, saved_rows, with_tool }

fn small_bypass() -> List<Text> {
  [pipe("up", "49.5,0 49.5,0.8"), pipe("by", "49.5,0.8 50.5,0.8"), pipe("down", "50.5,0.8 50.5,0")]
}

test "of two lines that cross a main, only the one with a fitting is joined" with scenarios {
  with_tool(() => {
    map = tank_and_stand() + [
      pipe("main", "0,0 100,0"),
      pipe("a", "30,-20 30,20"),
      pipe("b", "60,-20 60,20"),
      fitting("cross", "30,0"),
      tap("ta", "30,20", elevation_m: 600),
      tap("tb", "60,20", elevation_m: 600),
    ]
    stdout = """
      Mapped:  6 junctions, 5 pipes, 3,000 liters a day
      Reduced: 4 junctions, 3 pipes, 3,000 liters a day
      Taps without a source: 1 of 3
      Places to check in repairs.csv: 3
      Warning: no tank is connected to 2 junctions, so the simulator may refuse the model

      """
    expect run_in_meters(map, "--trim 25") == CommandResult { stdout }
  })
}

test "four ends that meet are listed, unless there's a fitting" with scenarios {
  with_tool(() => {
    map = [
      pipe("w", "0,0 50,0"),
      pipe("e", "50,0 100,0"),
      pipe("s", "50,-30 50,0"),
      pipe("n", "50,0 50,30"),
      tank("K", "0,0"),
      tap("a", "100,0"),
      tap("b", "50,30"),
      tap("c", "50,-30"),
      tap("d", "50,0"),
    ]
    summary = """
      Mapped:  4 junctions, 4 pipes, 4,000 liters a day
      Reduced: 4 junctions, 4 pipes, 4,000 liters a day
      Taps without a source: 0 of 4
      Places to check in repairs.csv:
      """
    expect run_in_meters(map) == CommandResult { stdout: "{summary} 1\n" }
    expect saved_rows("repairs.csv")
      == ["joined with no fitting,pipe w + pipe e + pipe s + pipe n,,50.000,0.000"]

    expect run_in_meters(map + [fitting("cross", "50,0")])
      == CommandResult { stdout: "{summary} 0\n" }
  })
}

test "each part with no tank is listed, with its gap if that's near" with scenarios {
  with_tool(() => {
    map = [
      pipe("main", "0,0 100,0"),
      tank("K", "0,0"),
      tap("a", "100,0"),
      pipe("b", "50,4 50,40"),
      pipe("b2", "50,40 90,40"),
      tap("t", "90,40"),
      pipe("far", "300,0 340,0"),
      tap("f", "340,0"),
    ]
    stdout = """
      Mapped:  6 junctions, 4 pipes, 3,000 liters a day
      Reduced: 5 junctions, 3 pipes, 3,000 liters a day
      Taps without a source: 2 of 3
      Places to check in repairs.csv: 2
      Warning: no tank is connected to 4 junctions, so the simulator may refuse the model

      """
    expect run_in_meters(map) == CommandResult { stdout }
    expect saved_rows("repairs.csv") == [
      "cut off from every tank,pipe b + pipe main,4.00,50.000,4.000",
      "cut off from every tank,pipe far,,300.000,0.000",
    ]
  })
}

test "a small bypass supplies the tap past a closed valve" with scenarios {
  with_tool(() => {
    map = tank_and_stand()
      + [pipe("main", "0,0 100,0"), closed_valve("gate7", "50,0")]
      + small_bypass()
    stdout = """
      Mapped:  7 junctions, 7 pipes, 1,000 liters a day
      Reduced: 5 junctions, 5 pipes, 1,000 liters a day
      Taps without a source: 0 of 1
      Places to check in repairs.csv: 2
      Lowest pressure at peak: 23.00 m, at tap stand
      Largest shift in pressure: 0.00 m, at tap stand

      """
    for snap in ["", "--snap 0.5", "--snap 3"] {
      expect run_in_meters(map, "--peak 4 {snap}") == CommandResult { stdout }
    }
  })
}

test "a small bypass works whether it's read before its main's pieces or after" with scenarios {
  with_tool(() => {
    pieces: List<Text> = [
      pipe("m1", "0,0 49.5,0"),
      pipe("m2", "49.5,0 50.5,0"),
      pipe("m3", "50.5,0 100,0"),
    ]
    stdout = """
      Mapped:  7 junctions, 7 pipes, 1,000 liters a day
      Reduced: 5 junctions, 5 pipes, 1,000 liters a day
      Taps without a source: 0 of 1
      Places to check in repairs.csv: 0

      """
    for pipes in [pieces + small_bypass(), small_bypass() + pieces] {
      expect run_in_meters(pipes + tank_and_stand() + [closed_valve("gate7", "50,0")])
        == CommandResult { stdout }
    }
  })
}

test "a small open bypass takes away a pump's lift" with scenarios {
  with_tool(() => {
    map = tank_and_stand() + small_bypass() + [
      pipe("main", "0,0 100,0"),
      point("booster", "50,0", `"kind": "pump", "flow_lps": 1, "head_m": 30`),
      point("gate7", "50,0.8", `"kind": "valve"`),
    ]
    stdout = """
      Mapped:  9 junctions, 8 pipes, 1,000 liters a day
      Reduced: 7 junctions, 6 pipes, 1,000 liters a day
      Taps without a source: 0 of 1
      Places to check in repairs.csv: 2
      Lowest pressure at peak: 23.06 m, at tap stand
      Largest shift in pressure: 0.00 m, at tap stand

      """
    expect run_in_meters(map, "--peak 4") == CommandResult { stdout }
  })
}
