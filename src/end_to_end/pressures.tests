// The options --peak and --max-shift.
import server/scenarios { CommandResult, read_file, run_command, write_file }
import ../fixtures/features { closed_valve, pipe, point, tank, tap }
import ../fixtures/tool { hazen_williams, refusal, run_in_meters, saved_rows, usual, with_tool }

fn stand_and_hut() -> List<Text> {
  [
    pipe("main", "0,0 300,0", diameter_mm: 90),
    pipe("spur", "300,0 300,20", diameter_mm: 20),
    tank("K", "0,0"),
    tap("stand", "300,0", liters: 41_500, elevation_m: 1),
    tap("hut", "300,20", liters: 200, elevation_m: 2),
  ]
}

test "--peak shows what moving a busy tap down a thin spur does" with scenarios {
  with_tool(() => {
    stdout = """
      Mapped:  2 junctions, 2 pipes, 41,700 liters a day
      Reduced: 1 junction, 1 pipe, 41,700 liters a day
      Taps without a source: 0 of 2
      Places to check in repairs.csv: 0
      Lowest pressure at peak: 30.89 m, at tap hut
      Largest shift in pressure: 12.11 m, at tap stand

      """
    expect run_in_meters(stand_and_hut(), "--peak 2 --max-junctions 1") == CommandResult { stdout }
    expect read_file("out/tap-map.csv")?.lines()[0]
      == "tap,liters_per_day,junction,mapped_pressure_m,model_pressure_m,shift_m"
    expect saved_rows("tap-map.csv") == [
      "stand,41500,J1,31.89,19.78,-12.11",
      "hut,200,J1,30.89,19.78,-11.11",
    ]
  })
}

test "--peak solves a loop between two tanks, with a valve in it" with scenarios {
  with_tool(() => {
    low_tank = `"kind": "tank", "elevation_m": 30, "diameter_m": 5, "height_m": 3, "level_m": 1`
    map = [
      pipe("west", "0,0 100,0", diameter_mm: 63),
      pipe("north", "100,0 100,80 300,80 300,0", diameter_mm: 40),
      pipe("south", "100,0 300,0"),
      pipe("east", "300,0 400,0", diameter_mm: 40),
      pipe("shut", "200,0 200,-60", diameter_mm: 32),
      tank("K", "0,0"),
      point("L", "400,0", low_tank),
      point("v", "150,0", `"kind": "valve", "loss_coefficient": 40`),
      closed_valve("gate", "200,-30"),
      tap("off", "200,-60", liters: 50_000, elevation_m: 25),
      tap("a", "200,80", liters: 29_000, elevation_m: 6),
      tap("b", "250,0", liters: 20_000, elevation_m: 3),
    ]
    stdout = """
      Mapped:  10 junctions, 10 pipes, 99,000 liters a day
      Reduced: 10 junctions, 10 pipes, 99,000 liters a day
      Taps without a source: 1 of 3
      Places to check in repairs.csv: 1
      Lowest pressure at peak: 23.63 m, at tap a
      Largest shift in pressure: 0.00 m, at tap a

      """
    expect run_in_meters(map, "--peak 4") == CommandResult { stdout }
    dry = saved_rows("tap-map.csv")[0]
    expect dry.starts_with("off,50000,") and dry.ends_with(",,,")
  })
}

test "--peak doesn't let a strong pump drive a weak one backward" with scenarios {
  with_tool(() => {
    map = [
      pipe("rise", "0,0 200,0"),
      pipe("feed", "0,100 200,100 200,0"),
      tank("K", "0,0", elevation_m: 10),
      tank("L", "0,100", elevation_m: 5),
      point("strong", "20,0", `"kind": "pump", "flow_lps": 2, "head_m": 30`),
      point("weak", "20,100", `"kind": "pump", "flow_lps": 2, "head_m": 9`),
      tap("top", "200,0", liters: 32_000, elevation_m: 25),
    ]
    stdout = """
      Mapped:  5 junctions, 4 pipes, 32,000 liters a day
      Reduced: 5 junctions, 4 pipes, 32,000 liters a day
      Taps without a source: 0 of 1
      Places to check in repairs.csv: 0
      Lowest pressure at peak: 19.68 m, at tap top
      Largest shift in pressure: 0.00 m, at tap top

      """
    expect run_in_meters(map, "--peak 4") == CommandResult { stdout }
  })
}

test "--peak passes over the taps that are behind a pump or on no pipe" with scenarios {
  with_tool(() => {
    map = [
      tank("K", "0,0", 620),
      pipe("main", "0,0 100,0"),
      tap("near", "30,0", liters: 10_000, elevation_m: 600),
      point("booster", "60,0", `"kind": "pump", "flow_lps": 2, "head_m": 15, "reversed": true`),
      tap("far", "100,0", liters: 2000, elevation_m: 600),
      tap("lost", "80,5", liters: 500, elevation_m: 600),
    ]
    stdout = """
      Mapped:  5 junctions, 3 pipes, 12,500 liters a day
      Reduced: 5 junctions, 3 pipes, 12,500 liters a day
      Taps without a source: 2 of 3
      Places to check in repairs.csv: 1
      Lowest pressure at peak: 22.95 m, at tap near
      Largest shift in pressure: 0.00 m, at tap near
      Warning: no tank is connected to 1 junction, so the simulator may refuse the model

      """
    expect run_in_meters(map, "--peak 4") == CommandResult { stdout }
    expect saved_rows("unsupplied-taps.csv") == [
      "far,2000,behind a closed valve or pump, or a pump that faces away,100.000,0.000",
      "lost,500,no pipe within reach,80.000,5.000",
    ]
  })
}

test "--peak adds its lines before the warnings, and changes no other file" with scenarios {
  with_tool(() => {
    others = ["model.inp", "pipe-map.csv", "unsupplied-taps.csv", "repairs.csv"]
    before = run_command("{usual} --max-junctions 12").stdout
    saved = others.map(name => read_file("out/{name}"))
    added = """
      Lowest pressure at peak: 17.73 m, at tap school
      Largest shift in pressure: 0.91 m, at tap school
      Warning
      """
    expect run_command("{usual} --max-junctions 12 --peak 4").stdout
      == before.replace("Warning", added)
    expect others.map(name => read_file("out/{name}")) == saved
  })
}

test "--peak needs a factor in range and a coefficient, which other runs ignore" with scenarios {
  with_tool(() => {
    for factor in ["0.99", "100.1", "nan", "high"] {
      refused = run_command("{usual} --peak {factor}")
      expect refused.exit_code == 2 and refused.stderr.contains("--peak")
    }

    for coefficient in ["", `"coefficient": 0,`, `"coefficient": -1,`, `"coefficient": "10",`] {
      write_file("hw", hazen_williams.replace(`"coefficient": 10.667,`, coefficient))
      refused = run_command("{usual} --peak 2")
      expect refused.exit_code == 2 and refused.stderr.contains("coefficient")
      expect run_command(usual).exit_code == 0
    }
  })
}

test "nothing is written if the flows can't be solved" with scenarios {
  with_tool(() => {
    write_file("hw", hazen_williams.replace("10.667", "1e300"))
    refused = run_in_meters(stand_and_hut(), "--peak 2")
    expect refused.exit_code == 2 and refused.stderr.contains("can't be solved")
    expect read_file("out/model.inp") is none
  })
}

test "a limit that would break --max-shift is refused, with one that can be met" with scenarios {
  with_tool(() => {
    expect run_in_meters(stand_and_hut(), "--peak 2 --max-junctions 1 --max-shift 1") == refusal(
      1,
      "the model still has 2 junctions within --max-shift, and the limit is 1. "
        + "A larger --max-shift or --trim may help",
    )
    expect read_file("out/model.inp") is none
    expect run_in_meters(stand_and_hut(), "--peak 2 --max-junctions 2 --max-shift 1").exit_code == 0
  })
}

test "--max-shift keeps a spur that climbs, and trims a level one" with scenarios {
  with_tool(() => {
    map = [
      pipe("main", "0,0,2 200,0,2", diameter_mm: 63),
      pipe("up", "60,0 60,8", diameter_mm: 25),
      pipe("flat", "140,0 140,8", diameter_mm: 25),
      tank("K", "0,0"),
      tap("clinic", "60,8", liters: 3000, elevation_m: 5),
      tap("school", "140,8", liters: 6000, elevation_m: 2),
      tap("market", "200,0", liters: 20_000, elevation_m: 2),
    ]
    stdout = """
      Mapped:  5 junctions, 5 pipes, 29,000 liters a day
      Reduced: 4 junctions, 4 pipes, 29,000 liters a day
      Taps without a source: 0 of 3
      Places to check in repairs.csv: 2
      Lowest pressure at peak: 27.73 m, at tap clinic
      Largest shift in pressure: 0.15 m, at tap school

      """
    expect run_in_meters(map, "--peak 4 --max-shift 1") == CommandResult { stdout }
  })
}

test "--max-shift meets a limit by a move to the farther neighbor" with scenarios {
  with_tool(() => {
    map = [
      pipe("main", "0,0 300,0", diameter_mm: 63),
      tank("K", "0,0"),
      tap("low", "100,0", liters: 9000, elevation_m: 2),
      tap("ridge", "120,0", liters: 1000, elevation_m: 8),
      tap("bank", "140,0", liters: 5000, elevation_m: 4),
      tap("far", "300,0", liters: 8000, elevation_m: 4),
    ]
    stdout = """
      Mapped:  4 junctions, 4 pipes, 23,000 liters a day
      Reduced: 3 junctions, 3 pipes, 23,000 liters a day
      Taps without a source: 0 of 4
      Places to check in repairs.csv: 0
      Lowest pressure at peak: 24.73 m, at tap ridge
      Largest shift in pressure: 0.14 m, at tap bank

      """
    expect run_in_meters(map, "--peak 4 --max-junctions 3 --max-shift 0.5")
      == CommandResult { stdout }
  })
}

test "--max-shift needs --peak, and a bound of at least a centimeter" with scenarios {
  with_tool(() => {
    alone = run_command("{usual} --max-shift 1")
    expect alone.exit_code == 2 and alone.stderr.contains("--max-shift needs --peak")
    for bound in ["0.009", "-1", "nan", "inf"] {
      refused = run_command("{usual} --peak 2 --max-shift {bound}")
      expect refused.exit_code == 2 and refused.stderr.contains("--max-shift")
    }

    expect read_file("out/model.inp") is none
    expect run_command("{usual} --peak 1 --max-shift 0.01").exit_code == 0
  })
}
