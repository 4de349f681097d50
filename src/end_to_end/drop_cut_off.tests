// The option --drop-cut-off.
import server/scenarios { CommandResult, read_file }
import ../fixtures/features { closed_valve, fitting, pipe, tank, tap }
import ../fixtures/tool { refusal, run_in_meters, saved_rows, with_tool }

fn fed_stand(main_end: Str = "200,0", stand_at: Str = "200,0") -> List<Text> {
  [
    tank("K", "0,0"),
    pipe("main", "0,0 {main_end}"),
    tap("stand", stand_at, liters: 5000, elevation_m: 2),
  ]
}

fn old_line() -> Text { pipe("old", "50,20 155,20") }

test "--drop-cut-off leaves out an old line, and the warnings about it" with scenarios {
  with_tool(() => {
    usual_stdout = """
      Mapped:  3 junctions, 2 pipes, 5,000 liters a day
      Reduced: 3 junctions, 2 pipes, 5,000 liters a day
      Taps without a source: 0 of 1
      Places to check in repairs.csv: 1
      Warning: no tank is connected to 2 junctions, so the simulator may refuse the model
      Warning: the elevation of 2 junctions is unknown, and written as 0

      """
    expect run_in_meters(fed_stand() + [old_line()]) == CommandResult { stdout: usual_stdout }
    repairs = saved_rows("repairs.csv")

    stdout = """
      Mapped:  3 junctions, 2 pipes, 5,000 liters a day
      Reduced: 1 junction, 1 pipe, 5,000 liters a day
      Taps without a source: 0 of 1
      Places to check in repairs.csv: 1
      Cut-off parts left out: 1, with 105 m of pipe

      """
    expect run_in_meters(fed_stand() + [old_line()], "--drop-cut-off") == CommandResult { stdout }
    expect saved_rows("repairs.csv") == repairs

    model = read_file("out/model.inp")
    expect run_in_meters(fed_stand()).exit_code == 0
    expect read_file("out/model.inp") == model
  })
}

test "--drop-cut-off says so if there's nothing to leave out" with scenarios {
  with_tool(() => {
    stdout = """
      Mapped:  1 junction, 1 pipe, 5,000 liters a day
      Reduced: 1 junction, 1 pipe, 5,000 liters a day
      Taps without a source: 0 of 1
      Places to check in repairs.csv: 0
      Cut-off parts left out: 0, with 0 m of pipe

      """
    expect run_in_meters(fed_stand(), "--drop-cut-off") == CommandResult { stdout }
  })
}

test "--drop-cut-off traces every stretch, even of a scrap that would be trimmed" with scenarios {
  with_tool(() => {
    old_layout = [
      pipe("old-main", "100,-500 100,500"),
      pipe("old-branch", "100.4,200 330.4,200"),
      pipe("scrap", "20,30 24.7,30"),
    ]
    stdout = """
      Mapped:  7 junctions, 5 pipes, 5,000 liters a day
      Reduced: 1 junction, 1 pipe, 5,000 liters a day
      Taps without a source: 0 of 1
      Places to check in repairs.csv: 4
      Cut-off parts left out: 2, with 1,235 m of pipe

      """
    expect run_in_meters(fed_stand() + old_layout, "--drop-cut-off") == CommandResult { stdout }
    expect saved_rows("pipe-map.csv") == [
      "main,0.00,200.00,P1,kept",
      "old-branch,0.00,230.00,,cut off from every tank",
      "old-main,0.00,700.00,,cut off from every tank",
      "old-main,700.00,1000.00,,cut off from every tank",
      "scrap,0.00,4.70,,cut off from every tank",
    ]
  })
}

test "--drop-cut-off makes room before a tap is moved, and reports before pressures"
    with scenarios {
  with_tool(() => {
    map = [
      tank("K", "0,0"),
      pipe("main", "0,0 300,0"),
      tap("school", "100,0", liters: 20_000, elevation_m: 2),
      tap("clinic", "300,0", liters: 20_000, elevation_m: 5),
      old_line(),
    ]
    stdout = """
      Mapped:  4 junctions, 3 pipes, 40,000 liters a day
      Reduced: 2 junctions, 2 pipes, 40,000 liters a day
      Taps without a source: 0 of 2
      Places to check in repairs.csv: 1
      Cut-off parts left out: 1, with 105 m of pipe
      Lowest pressure at peak: 24.67 m, at tap clinic
      Largest shift in pressure: 0.00 m, at tap school

      """
    for bound in ["--max-shift 0.5", ""] {
      expect run_in_meters(map, "--max-junctions 2 --peak 4 {bound} --drop-cut-off")
        == CommandResult { stdout }
    }
  })
}

test "--drop-cut-off keeps a pipe that's only behind a closed valve" with scenarios {
  with_tool(() => {
    map = fed_stand("300,0", stand_at: "100,0") + [closed_valve("shut", "150,0"), old_line()]
    stdout = """
      Mapped:  6 junctions, 4 pipes, 5,000 liters a day
      Reduced: 4 junctions, 3 pipes, 5,000 liters a day
      Taps without a source: 0 of 1
      Places to check in repairs.csv: 1
      Cut-off parts left out: 1, with 105 m of pipe

      """
    expect run_in_meters(map, "--drop-cut-off") == CommandResult { stdout }
  })
}

test "--drop-cut-off keeps a cut-off part for its tap or valve, but not its fitting"
    with scenarios {
  with_tool(() => {
    map = fed_stand() + [old_line()]
    for kept in [
      tap("t", "155,20"),
      tap("t", "155,20", liters: 0, elevation_m: 2),
      closed_valve("v", "99,20"),
    ] {
      before = run_in_meters(map + [kept]).stdout
      model = read_file("out/model.inp")
      added = "Cut-off parts left out: 0, with 0 m of pipe\nWarning: no tank"
      expect before.contains("Warning: no tank")
      expect run_in_meters(map + [kept], "--drop-cut-off").stdout
        == before.replace("Warning: no tank", added)
      expect read_file("out/model.inp") == model
    }

    expect run_in_meters(map + [fitting("tee", "99,20")], "--drop-cut-off").stdout
      .ends_with("Cut-off parts left out: 1, with 105 m of pipe\n")
  })
}

test "a refusal doesn't count what --drop-cut-off leaves out" with scenarios {
  with_tool(() => {
    map = fed_stand() + [
      pipe("side", "100,0 100,-80"),
      tap("hut", "100,-80", liters: 400, elevation_m: 1),
      old_line(),
    ]
    expect run_in_meters(map, "--max-junctions 2 --drop-cut-off")
      == refusal(1, "the model still has 3 junctions, and the limit is 2. A larger --trim may help")
    expect run_in_meters(map, "--max-junctions 3 --drop-cut-off").exit_code == 0
  })
}

test "--drop-cut-off may leave a model with no pipes" with scenarios {
  with_tool(() => {
    stdout = """
      Mapped:  2 junctions, 1 pipe, 0 liters a day
      Reduced: 0 junctions, 0 pipes, 0 liters a day
      Taps without a source: 0 of 0
      Places to check in repairs.csv: 2
      Cut-off parts left out: 1, with 105 m of pipe

      """
    options = "--drop-cut-off --max-junctions 0 --peak 2 --max-shift 1"
    expect run_in_meters([tank("K", "0,0"), old_line()], options) == CommandResult { stdout }
    expect read_file("out/model.inp") is some(model) and model.starts_with("[TANKS]\n")
  })
}
