// What the command trims and combines.
import server/scenarios { CommandResult }
import ../fixtures/features { pipe, tank_and_stand }
import ../fixtures/tool { run_in_meters, saved_rows, with_tool }

test "a long dead end with a ring in it keeps its stem" with scenarios {
  with_tool(() => {
    map = tank_and_stand() + [
      pipe("main", "0,0 100,0"),
      pipe("stem", "50,0 50,3"),
      pipe("r1", "50,3 50,6"),
      pipe("r2", "50,6 53,6"),
      pipe("r3", "53,6 50,3"),
      pipe("spur", "50,6 50,15"),
    ]
    stdout = """
      Mapped:  6 junctions, 7 pipes, 1,000 liters a day
      Reduced: 3 junctions, 3 pipes, 1,000 liters a day
      Taps without a source: 0 of 1
      Places to check in repairs.csv: 1

      """
    for trim in ["", "--trim 14.9"] {
      expect run_in_meters(map, trim) == CommandResult { stdout }
      expect saved_rows("pipe-map.csv").any(row => row.starts_with("stem,0.00,3.00,P"))
    }

    expect run_in_meters(map, "--trim 15").stdout.contains("Reduced: 1 junction, 1 pipe")
  })
}
