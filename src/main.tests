// These tests run the real main on a simulated machine.
import server/scenarios { CommandResult, read_file, run_command, write_file }
import ./fixtures/features { closed_valve, collection, fitting, pipe, point, tank, tap }
import ./fixtures/tool {
  camp, hazen_williams, refusal, run_in_meters, saved_rows, usual, with_tool,
}

test "the example camp" with scenarios {
  with_tool(() => {
    stdout = """
      Mapped:  17 junctions, 15 pipes, 27,155 liters a day
      Reduced: 13 junctions, 10 pipes, 27,155 liters a day
      Taps without a source: 1 of 6
      Places to check in repairs.csv: 8
      Warning: no tank is connected to 2 junctions, so the simulator may refuse the model

      """
    expect run_command(usual) == CommandResult { stdout }
    expect read_file("out/unsupplied-taps.csv") is some(table) and table.contains("\nnew-1,4000,")
    expect read_file("out/model.inp") is some(model)
      and model.contains(" 597.000 3.000 ;elevation estimated")

    write_file("camp", camp.replace(`"elevation_m": 589`, `"elevation_m": null`))
    expect run_command(usual).stdout.contains("the elevation of 2 junctions is unknown")
  })
}

test "a limit is met, or else nothing is written" with scenarios {
  with_tool(() => {
    expect run_command("{usual} --max-junctions 5") == refusal(
      1,
      "the model still has 11 junctions, and the limit is 5. A larger --trim may help",
    )
    expect read_file("out/model.inp") is none
    expect run_command("{usual} --max-junctions 11").stdout.contains("Reduced: 11 junctions")
  })
}

test "bad input exits with 2, and a failed save with 3" with scenarios {
  with_tool(() => {
    expect run_command("{usual} gone") == refusal(2, "gone: no such file or folder")
    expect run_command("{usual} camp").stderr.starts_with("pipemodel: there's more than one pipe")
    for option in ["--snap 0", "--snap nan", "--trim -1", "--max-junctions -1"] {
      expect run_command("{usual} {option}").exit_code == 2
    }

    expect run_command("camp --formula hw --out camp").exit_code == 3
    write_file("camp", camp.replace(`"diameter_mm": 75`, `"diameter_mm": 0`))
    expect run_command(usual)
      == refusal(2, `camp: "features[1].properties.diameter_mm": must be from 1 to 100000`)
  })
}

test "a damaged map is refused or converted, and never crashes" (position: u16, new_byte: u8) {
  var source = copy camp.bytes, drawing = Drawing {}
  source[Int(position) % source.size] = new_byte
  geojson.read_into(edit drawing, source, :degrees) catch _ { return }
  formula = read_formula(hazen_williams)
  _ = convert(Survey.of(drawing, :degrees), formula, 1.0, Goal {
    trim_m: 10.0,
  }) catch InvalidMap(_) {
    return
  }
}

test "a valve that's off its pipe is refused, until the snap distance reaches it" with scenarios {
  with_tool(() => {
    map = [
      pipe("main", "0,0 100,0"),
      tank("K", "0,0"),
      closed_valve("gate7", "50,1.2"),
      tap("t", "100,0"),
    ]
    expect run_in_meters(map)
      == refusal(2, "valve gate7 has no pipe within reach. Move it, or raise --snap")
    expect read_file("out/model.inp") is none

    stdout = """
      Mapped:  3 junctions, 2 pipes, 1,000 liters a day
      Reduced: 3 junctions, 2 pipes, 1,000 liters a day
      Taps without a source: 1 of 1
      Places to check in repairs.csv: 0

      """
    expect run_in_meters(map, "--snap 1.5") == CommandResult { stdout }
  })
}

test "a third coordinate of 0 is unknown, but an elevation_m of 0 is sea level" with scenarios {
  with_tool(() => {
    map = [
      pipe("main", "0,0,0 100,0,0"),
      tank("K", "0,0,0", elevation_m: 1230),
      tap("t", "100,0,0", elevation_m: none),
      pipe("shore", "0,500,0 100,500,0"),
      tank("L", "0,500,0", elevation_m: 10),
      tap("u", "100,500,0", elevation_m: 0),
    ]
    stdout = """
      Mapped:  2 junctions, 2 pipes, 2,000 liters a day
      Reduced: 2 junctions, 2 pipes, 2,000 liters a day
      Taps without a source: 0 of 2
      Places to check in repairs.csv: 0
      Warning: the elevation of 1 junction is unknown, and written as 0

      """
    expect run_in_meters(map) == CommandResult { stdout }
    expect read_file("out/model.inp") is some(model)
      and model.contains("J1 0 1.000 ;elevation unknown\nJ2 0.000 1.000\n")
  })
}

type Height = Int where -400 <= it <= 4000

// Where no height was measured, the mapping tool writes 0.
fn position_at(x: Int, height: Height?, zero: Str) -> Text {
  "{x},0,{height.map(meters => "{meters}.25") else zero}"
}

test "every elevation in the network comes from heights that were measured" (
  vertices: [Height?; 3],
  points: [Height?; 2],
  property: Height?,
) {
  zero = each("0", "0.0", "-0.0")
  (start, middle) = (position_at(0, vertices[0], zero), position_at(50, vertices[1], zero))
  features = [
    pipe("a", "{start} {middle}"),
    pipe("b", "{middle} {position_at(100, vertices[2], zero)}"),
    closed_valve("v", position_at(20, points[0], zero)),
    tap("t", position_at(70, points[1], zero), elevation_m: property),
  ]
  var drawing = Drawing {}
  geojson.read_into(edit drawing, collection(features), :meters)
  full = convert(Survey.of(drawing, :meters), read_formula(hazen_williams), 1.0, Goal {
    trim_m: 0.0,
  }).full.network

  var measured = vertices.filter_map(height => height) + points.filter_map(height => height)
  if property is some(meters) {
    measured.push(meters)
    expect full.nodes[full.taps[0].node].elevation_m == F64(meters)
  }

  for node in full.nodes {
    expect (node.elevation_m is none) == measured.is_empty()
    meters = node.elevation_m else continue
    expect measured.any(low => F64(low) - 0.5 < meters)
    expect measured.any(high => meters < F64(high) + 0.5)
  }
}

fn tie_refusal(label: Str, a: Str, b: Str) -> CommandResult {
  refusal(2, "{label} is equally near pipe {a} and pipe {b}. Move it toward its own pipe")
}

test "a tap that's midway between a live main and a dead one is refused" with scenarios {
  with_tool(() => {
    (live, dead) = (pipe("main", "0,0 100,0"), pipe("old", "0,1.6 100,1.6"))
    points = [tank("K", "0,0"), tap("stand9", "50,0.8")]
    expect run_in_meters([live, dead] + points) == tie_refusal("tap stand9", "main", "old")
    expect run_in_meters([dead, live] + points) == tie_refusal("tap stand9", "old", "main")
    expect read_file("out/model.inp") is none
  })
}

test "a tap that's equally near a main and a branch past its valve is refused" with scenarios {
  with_tool(() => {
    map = [
      pipe("main", "0,0 100,0"),
      pipe("b", "50,0 50,30"),
      tank("K", "0,0"),
      closed_valve("v", "50,0.25", line_id: "b"),
      tap("stand9", "50.75,0.75"),
      tap("u", "100,0"),
    ]
    expect run_in_meters(map) == tie_refusal("tap stand9", "main", "b")
  })
}

test "four ends that meet are listed, unless there's a fitting" with scenarios {
  with_tool(() => {
    map = [
      pipe("w", "0,0 50,0"),
      pipe("e", "50,0 100,0"),
      pipe("s", "50,-30 50,0"),
      pipe("n", "50,0 50,30"),
      tank("K", "0,0"),
      tap("a", "100,0"),
      tap("b", "50,30"),
      tap("c", "50,-30"),
      tap("d", "50,0"),
    ]
    summary = """
      Mapped:  4 junctions, 4 pipes, 4,000 liters a day
      Reduced: 4 junctions, 4 pipes, 4,000 liters a day
      Taps without a source: 0 of 4
      Places to check in repairs.csv:
      """
    expect run_in_meters(map) == CommandResult { stdout: "{summary} 1\n" }
    expect saved_rows("repairs.csv")
      == ["joined with no fitting,pipe w + pipe e + pipe s + pipe n,,50.000,0.000"]

    expect run_in_meters(map + [fitting("cross", "50,0")])
      == CommandResult { stdout: "{summary} 0\n" }
  })
}

test "each part with no tank is listed, with its gap if that's near" with scenarios {
  with_tool(() => {
    map = [
      pipe("main", "0,0 100,0"),
      tank("K", "0,0"),
      tap("a", "100,0"),
      pipe("b", "50,4 50,40"),
      pipe("b2", "50,40 90,40"),
      tap("t", "90,40"),
      pipe("far", "300,0 340,0"),
      tap("f", "340,0"),
    ]
    stdout = """
      Mapped:  6 junctions, 4 pipes, 3,000 liters a day
      Reduced: 5 junctions, 3 pipes, 3,000 liters a day
      Taps without a source: 2 of 3
      Places to check in repairs.csv: 2
      Warning: no tank is connected to 4 junctions, so the simulator may refuse the model

      """
    expect run_in_meters(map) == CommandResult { stdout }
    expect saved_rows("repairs.csv") == [
      "cut off from every tank,pipe b + pipe main,4.00,50.000,4.000",
      "cut off from every tank,pipe far,,300.000,0.000",
    ]
  })
}

fn stand_and_hut() -> List<Text> {
  [
    pipe("main", "0,0 300,0", diameter_mm: 90),
    pipe("spur", "300,0 300,20", diameter_mm: 20),
    tank("K", "0,0"),
    tap("stand", "300,0", liters: 41_500, elevation_m: 1),
    tap("hut", "300,20", liters: 200, elevation_m: 2),
  ]
}

test "--peak shows what moving a busy tap down a thin spur does" with scenarios {
  with_tool(() => {
    stdout = """
      Mapped:  2 junctions, 2 pipes, 41,700 liters a day
      Reduced: 1 junction, 1 pipe, 41,700 liters a day
      Taps without a source: 0 of 2
      Places to check in repairs.csv: 0
      Lowest pressure at peak: 30.89 m, at tap hut
      Largest shift in pressure: 12.11 m, at tap stand

      """
    expect run_in_meters(stand_and_hut(), "--peak 2 --max-junctions 1") == CommandResult { stdout }
    expect read_file("out/tap-map.csv")?.lines()[0]
      == "tap,liters_per_day,junction,mapped_pressure_m,model_pressure_m,shift_m"
    expect saved_rows("tap-map.csv") == [
      "stand,41500,J1,31.89,19.78,-12.11",
      "hut,200,J1,30.89,19.78,-11.11",
    ]
  })
}

test "--peak solves a loop between two tanks, with a valve in it" with scenarios {
  with_tool(() => {
    low_tank = `"kind": "tank", "elevation_m": 30, "diameter_m": 5, "height_m": 3, "level_m": 1`
    map = [
      pipe("west", "0,0 100,0", diameter_mm: 63),
      pipe("north", "100,0 100,80 300,80 300,0", diameter_mm: 40),
      pipe("south", "100,0 300,0"),
      pipe("east", "300,0 400,0", diameter_mm: 40),
      pipe("shut", "200,0 200,-60", diameter_mm: 32),
      tank("K", "0,0"),
      point("L", "400,0", low_tank),
      point("v", "150,0", `"kind": "valve", "loss_coefficient": 40`),
      closed_valve("gate", "200,-30"),
      tap("off", "200,-60", liters: 50_000, elevation_m: 25),
      tap("a", "200,80", liters: 29_000, elevation_m: 6),
      tap("b", "250,0", liters: 20_000, elevation_m: 3),
    ]
    stdout = """
      Mapped:  10 junctions, 10 pipes, 99,000 liters a day
      Reduced: 10 junctions, 10 pipes, 99,000 liters a day
      Taps without a source: 1 of 3
      Places to check in repairs.csv: 1
      Lowest pressure at peak: 23.63 m, at tap a
      Largest shift in pressure: 0.00 m, at tap a

      """
    expect run_in_meters(map, "--peak 4") == CommandResult { stdout }
    dry = saved_rows("tap-map.csv")[0]
    expect dry.starts_with("off,50000,") and dry.ends_with(",,,")
  })
}

test "--peak doesn't let a strong pump drive a weak one backward" with scenarios {
  with_tool(() => {
    map = [
      pipe("rise", "0,0 200,0"),
      pipe("feed", "0,100 200,100 200,0"),
      tank("K", "0,0", elevation_m: 10),
      tank("L", "0,100", elevation_m: 5),
      point("strong", "20,0", `"kind": "pump", "flow_lps": 2, "head_m": 30`),
      point("weak", "20,100", `"kind": "pump", "flow_lps": 2, "head_m": 9`),
      tap("top", "200,0", liters: 32_000, elevation_m: 25),
    ]
    stdout = """
      Mapped:  5 junctions, 4 pipes, 32,000 liters a day
      Reduced: 5 junctions, 4 pipes, 32,000 liters a day
      Taps without a source: 0 of 1
      Places to check in repairs.csv: 0
      Lowest pressure at peak: 19.68 m, at tap top
      Largest shift in pressure: 0.00 m, at tap top

      """
    expect run_in_meters(map, "--peak 4") == CommandResult { stdout }
  })
}

test "--peak adds its lines before the warnings, and changes no other file" with scenarios {
  with_tool(() => {
    others = ["model.inp", "pipe-map.csv", "unsupplied-taps.csv", "repairs.csv"]
    before = run_command("{usual} --max-junctions 12").stdout
    saved = others.map(name => read_file("out/{name}"))
    added = """
      Lowest pressure at peak: 17.73 m, at tap school
      Largest shift in pressure: 0.91 m, at tap school
      Warning
      """
    expect run_command("{usual} --max-junctions 12 --peak 4").stdout
      == before.replace("Warning", added)
    expect others.map(name => read_file("out/{name}")) == saved
  })
}

test "--peak needs a factor in range and a coefficient, which other runs ignore" with scenarios {
  with_tool(() => {
    for factor in ["0.99", "100.1", "nan", "high"] {
      refused = run_command("{usual} --peak {factor}")
      expect refused.exit_code == 2 and refused.stderr.contains("--peak")
    }

    for coefficient in ["", `"coefficient": 0,`, `"coefficient": -1,`, `"coefficient": "10",`] {
      write_file("hw", hazen_williams.replace(`"coefficient": 10.667,`, coefficient))
      refused = run_command("{usual} --peak 2")
      expect refused.exit_code == 2 and refused.stderr.contains("coefficient")
      expect run_command(usual).exit_code == 0
    }
  })
}

test "nothing is written if the flows can't be solved" with scenarios {
  with_tool(() => {
    write_file("hw", hazen_williams.replace("10.667", "1e300"))
    refused = run_in_meters(stand_and_hut(), "--peak 2")
    expect refused.exit_code == 2 and refused.stderr.contains("can't be solved")
    expect read_file("out/model.inp") is none
  })
}

test "a limit that would break --max-shift is refused, with one that can be met" with scenarios {
  with_tool(() => {
    expect run_in_meters(stand_and_hut(), "--peak 2 --max-junctions 1 --max-shift 1") == refusal(
      1,
      "the model still has 2 junctions within --max-shift, and the limit is 1. "
        + "A larger --max-shift or --trim may help",
    )
    expect read_file("out/model.inp") is none
    expect run_in_meters(stand_and_hut(), "--peak 2 --max-junctions 2 --max-shift 1").exit_code == 0
  })
}

test "--max-shift keeps a spur that climbs, and trims a level one" with scenarios {
  with_tool(() => {
    map = [
      pipe("main", "0,0,2 200,0,2", diameter_mm: 63),
      pipe("up", "60,0 60,8", diameter_mm: 25),
      pipe("flat", "140,0 140,8", diameter_mm: 25),
      tank("K", "0,0"),
      tap("clinic", "60,8", liters: 3000, elevation_m: 5),
      tap("school", "140,8", liters: 6000, elevation_m: 2),
      tap("market", "200,0", liters: 20_000, elevation_m: 2),
    ]
    stdout = """
      Mapped:  5 junctions, 5 pipes, 29,000 liters a day
      Reduced: 4 junctions, 4 pipes, 29,000 liters a day
      Taps without a source: 0 of 3
      Places to check in repairs.csv: 2
      Lowest pressure at peak: 27.73 m, at tap clinic
      Largest shift in pressure: 0.15 m, at tap school

      """
    expect run_in_meters(map, "--peak 4 --max-shift 1") == CommandResult { stdout }
  })
}

test "--max-shift meets a limit by a move to the farther neighbor" with scenarios {
  with_tool(() => {
    map = [
      pipe("main", "0,0 300,0", diameter_mm: 63),
      tank("K", "0,0"),
      tap("low", "100,0", liters: 9000, elevation_m: 2),
      tap("ridge", "120,0", liters: 1000, elevation_m: 8),
      tap("bank", "140,0", liters: 5000, elevation_m: 4),
      tap("far", "300,0", liters: 8000, elevation_m: 4),
    ]
    stdout = """
      Mapped:  4 junctions, 4 pipes, 23,000 liters a day
      Reduced: 3 junctions, 3 pipes, 23,000 liters a day
      Taps without a source: 0 of 4
      Places to check in repairs.csv: 0
      Lowest pressure at peak: 24.73 m, at tap ridge
      Largest shift in pressure: 0.14 m, at tap bank

      """
    expect run_in_meters(map, "--peak 4 --max-junctions 3 --max-shift 0.5")
      == CommandResult { stdout }
  })
}

test "--max-shift needs --peak, and a bound of at least a centimeter" with scenarios {
  with_tool(() => {
    alone = run_command("{usual} --max-shift 1")
    expect alone.exit_code == 2 and alone.stderr.contains("--max-shift needs --peak")
    for bound in ["0.009", "-1", "nan", "inf"] {
      refused = run_command("{usual} --peak 2 --max-shift {bound}")
      expect refused.exit_code == 2 and refused.stderr.contains("--max-shift")
    }

    expect read_file("out/model.inp") is none
    expect run_command("{usual} --peak 1 --max-shift 0.01").exit_code == 0
  })
}

fn fed_stand(main_end: Str = "200,0", stand_at: Str = "200,0") -> List<Text> {
  [
    tank("K", "0,0"),
    pipe("main", "0,0 {main_end}"),
    tap("stand", stand_at, liters: 5000, elevation_m: 2),
  ]
}

fn old_line() -> Text { pipe("old", "50,20 155,20") }

test "--drop-cut-off leaves out an old line, and the warnings about it" with scenarios {
  with_tool(() => {
    usual_stdout = """
      Mapped:  3 junctions, 2 pipes, 5,000 liters a day
      Reduced: 3 junctions, 2 pipes, 5,000 liters a day
      Taps without a source: 0 of 1
      Places to check in repairs.csv: 1
      Warning: no tank is connected to 2 junctions, so the simulator may refuse the model
      Warning: the elevation of 2 junctions is unknown, and written as 0

      """
    expect run_in_meters(fed_stand() + [old_line()]) == CommandResult { stdout: usual_stdout }
    repairs = saved_rows("repairs.csv")

    stdout = """
      Mapped:  3 junctions, 2 pipes, 5,000 liters a day
      Reduced: 1 junction, 1 pipe, 5,000 liters a day
      Taps without a source: 0 of 1
      Places to check in repairs.csv: 1
      Cut-off parts left out: 1, with 105 m of pipe

      """
    expect run_in_meters(fed_stand() + [old_line()], "--drop-cut-off") == CommandResult { stdout }
    expect saved_rows("repairs.csv") == repairs

    model = read_file("out/model.inp")
    expect run_in_meters(fed_stand()).exit_code == 0
    expect read_file("out/model.inp") == model
  })
}

test "--drop-cut-off says so if there's nothing to leave out" with scenarios {
  with_tool(() => {
    stdout = """
      Mapped:  1 junction, 1 pipe, 5,000 liters a day
      Reduced: 1 junction, 1 pipe, 5,000 liters a day
      Taps without a source: 0 of 1
      Places to check in repairs.csv: 0
      Cut-off parts left out: 0, with 0 m of pipe

      """
    expect run_in_meters(fed_stand(), "--drop-cut-off") == CommandResult { stdout }
  })
}

test "--drop-cut-off traces every stretch, even of a scrap that would be trimmed" with scenarios {
  with_tool(() => {
    old_layout = [
      pipe("old-main", "100,-500 100,500"),
      pipe("old-branch", "100.4,200 330.4,200"),
      pipe("scrap", "20,30 24.7,30"),
    ]
    stdout = """
      Mapped:  7 junctions, 5 pipes, 5,000 liters a day
      Reduced: 1 junction, 1 pipe, 5,000 liters a day
      Taps without a source: 0 of 1
      Places to check in repairs.csv: 4
      Cut-off parts left out: 2, with 1,235 m of pipe

      """
    expect run_in_meters(fed_stand() + old_layout, "--drop-cut-off") == CommandResult { stdout }
    expect saved_rows("pipe-map.csv") == [
      "main,0.00,200.00,P1,kept",
      "old-branch,0.00,230.00,,cut off from every tank",
      "old-main,0.00,700.00,,cut off from every tank",
      "old-main,700.00,1000.00,,cut off from every tank",
      "scrap,0.00,4.70,,cut off from every tank",
    ]
  })
}

test "--drop-cut-off makes room before a tap is moved, and reports before pressures"
    with scenarios {
  with_tool(() => {
    map = [
      tank("K", "0,0"),
      pipe("main", "0,0 300,0"),
      tap("school", "100,0", liters: 20_000, elevation_m: 2),
      tap("clinic", "300,0", liters: 20_000, elevation_m: 5),
      old_line(),
    ]
    stdout = """
      Mapped:  4 junctions, 3 pipes, 40,000 liters a day
      Reduced: 2 junctions, 2 pipes, 40,000 liters a day
      Taps without a source: 0 of 2
      Places to check in repairs.csv: 1
      Cut-off parts left out: 1, with 105 m of pipe
      Lowest pressure at peak: 24.67 m, at tap clinic
      Largest shift in pressure: 0.00 m, at tap school

      """
    for bound in ["--max-shift 0.5", ""] {
      expect run_in_meters(map, "--max-junctions 2 --peak 4 {bound} --drop-cut-off")
        == CommandResult { stdout }
    }
  })
}

test "--drop-cut-off keeps a pipe that's only behind a closed valve" with scenarios {
  with_tool(() => {
    map = fed_stand("300,0", stand_at: "100,0") + [closed_valve("shut", "150,0"), old_line()]
    stdout = """
      Mapped:  6 junctions, 4 pipes, 5,000 liters a day
      Reduced: 4 junctions, 3 pipes, 5,000 liters a day
      Taps without a source: 0 of 1
      Places to check in repairs.csv: 1
      Cut-off parts left out: 1, with 105 m of pipe

      """
    expect run_in_meters(map, "--drop-cut-off") == CommandResult { stdout }
  })
}

test "a refusal doesn't count what --drop-cut-off leaves out" with scenarios {
  with_tool(() => {
    map = fed_stand() + [
      pipe("side", "100,0 100,-80"),
      tap("hut", "100,-80", liters: 400, elevation_m: 1),
      old_line(),
    ]
    expect run_in_meters(map, "--max-junctions 2 --drop-cut-off")
      == refusal(1, "the model still has 3 junctions, and the limit is 2. A larger --trim may help")
    expect run_in_meters(map, "--max-junctions 3 --drop-cut-off").exit_code == 0
  })
}

test "--drop-cut-off keeps a cut-off part for its tap or valve, but not its fitting"
    with scenarios {
  with_tool(() => {
    map = fed_stand() + [old_line()]
    for kept in [
      tap("t", "155,20"),
      tap("t", "155,20", liters: 0, elevation_m: 2),
      closed_valve("v", "99,20"),
    ] {
      before = run_in_meters(map + [kept]).stdout
      model = read_file("out/model.inp")
      added = "Cut-off parts left out: 0, with 0 m of pipe\nWarning: no tank"
      expect before.contains("Warning: no tank")
      expect run_in_meters(map + [kept], "--drop-cut-off").stdout
        == before.replace("Warning: no tank", added)
      expect read_file("out/model.inp") == model
    }

    expect run_in_meters(map + [fitting("tee", "99,20")], "--drop-cut-off").stdout
      .ends_with("Cut-off parts left out: 1, with 105 m of pipe\n")
  })
}

test "--drop-cut-off may leave a model with no pipes" with scenarios {
  with_tool(() => {
    stdout = """
      Mapped:  2 junctions, 1 pipe, 0 liters a day
      Reduced: 0 junctions, 0 pipes, 0 liters a day
      Taps without a source: 0 of 0
      Places to check in repairs.csv: 2
      Cut-off parts left out: 1, with 105 m of pipe

      """
    options = "--drop-cut-off --max-junctions 0 --peak 2 --max-shift 1"
    expect run_in_meters([tank("K", "0,0"), old_line()], options) == CommandResult { stdout }
    expect read_file("out/model.inp") is some(model) and model.starts_with("[TANKS]\n")
  })
}

// A tank with a head of 623 m, and a tap 100 m away and 23 m below that.
fn tank_and_stand() -> List<Text> {
  [tank("K", "0,0", 620), tap("stand", "100,0", elevation_m: 600)]
}

fn small_bypass() -> List<Text> {
  [pipe("up", "49.5,0 49.5,0.8"), pipe("by", "49.5,0.8 50.5,0.8"), pipe("down", "50.5,0.8 50.5,0")]
}

test "a small bypass supplies the tap past a closed valve" with scenarios {
  with_tool(() => {
    map = tank_and_stand()
      + [pipe("main", "0,0 100,0"), closed_valve("gate7", "50,0")]
      + small_bypass()
    stdout = """
      Mapped:  7 junctions, 7 pipes, 1,000 liters a day
      Reduced: 5 junctions, 5 pipes, 1,000 liters a day
      Taps without a source: 0 of 1
      Places to check in repairs.csv: 2
      Lowest pressure at peak: 23.00 m, at tap stand
      Largest shift in pressure: 0.00 m, at tap stand

      """
    for snap in ["", "--snap 0.5", "--snap 3"] {
      expect run_in_meters(map, "--peak 4 {snap}") == CommandResult { stdout }
    }
  })
}

test "a small bypass works whether it's read before its main's pieces or after" with scenarios {
  with_tool(() => {
    pieces: List<Text> = [
      pipe("m1", "0,0 49.5,0"),
      pipe("m2", "49.5,0 50.5,0"),
      pipe("m3", "50.5,0 100,0"),
    ]
    stdout = """
      Mapped:  7 junctions, 7 pipes, 1,000 liters a day
      Reduced: 5 junctions, 5 pipes, 1,000 liters a day
      Taps without a source: 0 of 1
      Places to check in repairs.csv: 0

      """
    for pipes in [pieces + small_bypass(), small_bypass() + pieces] {
      expect run_in_meters(pipes + tank_and_stand() + [closed_valve("gate7", "50,0")])
        == CommandResult { stdout }
    }
  })
}

test "a small open bypass takes away a pump's lift" with scenarios {
  with_tool(() => {
    map = tank_and_stand() + small_bypass() + [
      pipe("main", "0,0 100,0"),
      point("booster", "50,0", `"kind": "pump", "flow_lps": 1, "head_m": 30`),
      point("gate7", "50,0.8", `"kind": "valve"`),
    ]
    stdout = """
      Mapped:  9 junctions, 8 pipes, 1,000 liters a day
      Reduced: 7 junctions, 6 pipes, 1,000 liters a day
      Taps without a source: 0 of 1
      Places to check in repairs.csv: 2
      Lowest pressure at peak: 23.06 m, at tap stand
      Largest shift in pressure: 0.00 m, at tap stand

      """
    expect run_in_meters(map, "--peak 4") == CommandResult { stdout }
  })
}

// A main in two pieces, with a third drawn roughly beside their joint.
fn pieces_with_a_stub() -> List<Text> {
  tank_and_stand()
    + [pipe("a", "0,0 49.8,0"), pipe("b", "50,0 100,0"), pipe("s", "49.7,0.3 50.3,0.3")]
}

test "a closed valve that the pipes lead past is refused" with scenarios {
  with_tool(() => {
    for at in ["49.9,0.3", "50.1,0.3"] {
      refused = run_in_meters(pieces_with_a_stub() + [closed_valve("gate7", at)])
      expect refused.exit_code == 2 and refused.stdout == ""
      expect refused.stderr.starts_with("pipemodel: valve gate7 is on ")
      expect read_file("out/model.inp") is none
    }
  })
}

test "a valve that names its pipe and shuts off nothing is listed" with scenarios {
  with_tool(() => {
    stdout = """
      Mapped:  6 junctions, 5 pipes, 1,000 liters a day
      Reduced: 4 junctions, 3 pipes, 1,000 liters a day
      Taps without a source: 0 of 1
      Places to check in repairs.csv: 3

      """
    valve = closed_valve("gate7", "49.9,0.35", line_id: "s")
    expect run_in_meters(pieces_with_a_stub() + [valve]) == CommandResult { stdout }
    expect saved_rows("repairs.csv")[2] == "shuts off nothing,valve gate7,,49.900,0.350"
  })
}

test "a tap takes the nearest height along its pipe, even part way along a line" with scenarios {
  with_tool(() => {
    stdout = """
      Mapped:  1 junction, 1 pipe, 1,000 liters a day
      Reduced: 1 junction, 1 pipe, 1,000 liters a day
      Taps without a source: 0 of 1
      Places to check in repairs.csv: 0
      Lowest pressure at peak: 3.99 m, at tap stand
      Largest shift in pressure: 0.00 m, at tap stand

      """
    for vertices in [
      "0,0,600 499,0,619 500,0,0",
      "0,0,600 500,0,0 500,0,619",
      "0,0,0 1,0,600 499,0,619 500,0,0",
    ] {
      map = [
        tank("K", "0,0", 620),
        pipe("main", vertices),
        tap("stand", "500,0", elevation_m: none),
      ]
      expect run_in_meters(map, "--peak 4") == CommandResult { stdout }
    }
  })
}

test "taps that share a junction have the pressure of the highest" with scenarios {
  with_tool(() => {
    (high, low) =
      (tap("high", "100.5,0.5", elevation_m: 622), tap("low", "100.5,-0.5", elevation_m: 616))
    for (taps, first) in [([high, low], "high"), ([low, high], "low")] {
      stdout = """
        Mapped:  1 junction, 1 pipe, 2,000 liters a day
        Reduced: 1 junction, 1 pipe, 2,000 liters a day
        Taps without a source: 0 of 2
        Places to check in repairs.csv: 0
        Lowest pressure at peak: 0.99 m, at tap {first}
        Largest shift in pressure: 0.00 m, at tap {first}

        """
      map = [tank("K", "0,0", 620), pipe("main", "0,0 100,0"), taps[0], taps[1]]
      expect run_in_meters(map, "--peak 4") == CommandResult { stdout }
    }
  })
}

test "a long dead end with a ring in it keeps its stem" with scenarios {
  with_tool(() => {
    map = tank_and_stand() + [
      pipe("main", "0,0 100,0"),
      pipe("stem", "50,0 50,3"),
      pipe("r1", "50,3 50,6"),
      pipe("r2", "50,6 53,6"),
      pipe("r3", "53,6 50,3"),
      pipe("spur", "50,6 50,15"),
    ]
    stdout = """
      Mapped:  6 junctions, 7 pipes, 1,000 liters a day
      Reduced: 3 junctions, 3 pipes, 1,000 liters a day
      Taps without a source: 0 of 1
      Places to check in repairs.csv: 1

      """
    for trim in ["", "--trim 14.9"] {
      expect run_in_meters(map, trim) == CommandResult { stdout }
      expect saved_rows("pipe-map.csv").any(row => row.starts_with("stem,0.00,3.00,P"))
    }

    expect run_in_meters(map, "--trim 15").stdout.contains("Reduced: 1 junction, 1 pipe")
  })
}
