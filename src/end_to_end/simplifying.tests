// What the command trims and combines.
import server/scenarios { CommandResult, run_command, write_file }
import ../fixtures/features { collection, pipe, pipe_in_parts, tank, tank_and_stand, tap }
import ../fixtures/tool { run_in_meters, saved_rows, usual, with_tool }

const chezy_manning: Str = embed "../../formulas/chezy-manning.json"

test "a pipe's parts are combined, on a map in degrees and in two files" with scenarios {
  with_tool(() => {
    parts = ["36,30 36.001,30", "36.001,30 36.001,30.001"]
    stand = tap("stand", "36.001,30.001", liters: 20_000, elevation_m: 600)
    write_file("camp", collection([pipe_in_parts("main", parts)]))
    write_file("points", collection([tank("K", "36,30", 620), stand]))
    stdout = """
      Mapped:  2 junctions, 2 pipes, 20,000 liters a day
      Reduced: 1 junction, 1 pipe, 20,000 liters a day
      Taps without a source: 0 of 1
      Places to check in repairs.csv: 0
      Lowest pressure at peak: 21.77 m, at tap stand
      Largest shift in pressure: 0.00 m, at tap stand

      """
    expect run_command("{usual} points --peak 4") == CommandResult { stdout }
    expect saved_rows("pipe-map.csv")
      == ["main/1,0.00,96.49,P1,combined", "main/2,0.00,110.85,P1,combined"]
  })
}

test "a parallel run is combined by the formula that's given" with scenarios {
  with_tool(() => {
    write_file("hw", chezy_manning)
    map = [
      tank("K", "0,0", 620),
      pipe("feed", "0,0 50,0", diameter_mm: 63, roughness: 0.011),
      pipe("a", "50,0 150,0", roughness: 0.011),
      pipe("b", "50,0 50,30 150,30 150,0", diameter_mm: 40, roughness: 0.011),
      tap("stand", "150,0", liters: 40_000, elevation_m: 600),
    ]
    stdout = """
      Mapped:  2 junctions, 3 pipes, 40,000 liters a day
      Reduced: 1 junction, 1 pipe, 40,000 liters a day
      Taps without a source: 0 of 1
      Places to check in repairs.csv: 0
      Lowest pressure at peak: 20.66 m, at tap stand
      Largest shift in pressure: 0.00 m, at tap stand

      """
    expect run_in_meters(map, "--peak 4") == CommandResult { stdout }
  })
}

test "a long dead end with a ring in it keeps its stem" with scenarios {
  with_tool(() => {
    map = tank_and_stand() + [
      pipe("main", "0,0 100,0"),
      pipe("stem", "50,0 50,3"),
      pipe("r1", "50,3 50,6"),
      pipe("r2", "50,6 53,6"),
      pipe("r3", "53,6 50,3"),
      pipe("spur", "50,6 50,15"),
    ]
    stdout = """
      Mapped:  6 junctions, 7 pipes, 1,000 liters a day
      Reduced: 3 junctions, 3 pipes, 1,000 liters a day
      Taps without a source: 0 of 1
      Places to check in repairs.csv: 1

      """
    for trim in ["", "--trim 14.9"] {
      expect run_in_meters(map, trim) == CommandResult { stdout }
      expect saved_rows("pipe-map.csv").any(row => row.starts_with("stem,0.00,3.00,P"))
    }

    expect run_in_meters(map, "--trim 15").stdout.contains("Reduced: 1 junction, 1 pipe")
  })
}
