// The maps that the command refuses because a point's place is unclear.
import server/scenarios { CommandResult, read_file }
import ../fixtures/features { closed_valve, pipe, tank, tank_and_stand, tap }
import ../fixtures/tool { refusal, run_in_meters, saved_rows, with_tool }

fn tie_refusal(label: Str, a: Str, b: Str) -> CommandResult {
  refusal(2, "{label} is equally near pipe {a} and pipe {b}. Move it toward its own pipe")
}

// A main in two pieces, with a third drawn roughly beside their joint.
fn pieces_with_a_stub() -> List<Text> {
  tank_and_stand()
    + [pipe("a", "0,0 49.8,0"), pipe("b", "50,0 100,0"), pipe("s", "49.7,0.3 50.3,0.3")]
}

test "a valve that's off its pipe is refused, until the snap distance reaches it" with scenarios {
  with_tool(() => {
    map = [
      pipe("main", "0,0 100,0"),
      tank("K", "0,0"),
      closed_valve("gate7", "50,1.2"),
      tap("t", "100,0"),
    ]
    expect run_in_meters(map)
      == refusal(2, "valve gate7 has no pipe within reach. Move it, or raise --snap")
    expect read_file("out/model.inp") is none

    stdout = """
      Mapped:  3 junctions, 2 pipes, 1,000 liters a day
      Reduced: 3 junctions, 2 pipes, 1,000 liters a day
      Taps without a source: 1 of 1
      Places to check in repairs.csv: 0

      """
    expect run_in_meters(map, "--snap 1.5") == CommandResult { stdout }
  })
}

test "a tap that's midway between a live main and a dead one is refused" with scenarios {
  with_tool(() => {
    (live, dead) = (pipe("main", "0,0 100,0"), pipe("old", "0,1.6 100,1.6"))
    points = [tank("K", "0,0"), tap("stand9", "50,0.8")]
    expect run_in_meters([live, dead] + points) == tie_refusal("tap stand9", "main", "old")
    expect run_in_meters([dead, live] + points) == tie_refusal("tap stand9", "old", "main")
    expect read_file("out/model.inp") is none
  })
}

test "a tap that's equally near a main and a branch past its valve is refused" with scenarios {
  with_tool(() => {
    map = [
      pipe("main", "0,0 100,0"),
      pipe("b", "50,0 50,30"),
      tank("K", "0,0"),
      closed_valve("v", "50,0.25", line_id: "b"),
      tap("stand9", "50.75,0.75"),
      tap("u", "100,0"),
    ]
    expect run_in_meters(map) == tie_refusal("tap stand9", "main", "b")
  })
}

test "a closed valve that the pipes lead past is refused" with scenarios {
  with_tool(() => {
    for at in ["49.9,0.3", "50.1,0.3"] {
      refused = run_in_meters(pieces_with_a_stub() + [closed_valve("gate7", at)])
      expect refused.exit_code == 2 and refused.stdout == ""
      expect refused.stderr.starts_with("pipemodel: valve gate7 is on ")
      expect read_file("out/model.inp") is none
    }
  })
}

test "a valve where two pieces overlap is refused" with scenarios {
  with_tool(() => {
    map = [
      tank("K", "0,0", 620),
      pipe("a", "0,0 50,0"),
      pipe("b", "47,0.2 90,0.2"),
      closed_valve("gate7", "49.25,0.2"),
      tap("stand", "90,0.2", elevation_m: 600),
    ]
    expect run_in_meters(map)
      == refusal(2, "valve gate7 is where two pipes overlap. Shorten one, or set its `pipe`")
  })
}

test "a valve that names its pipe and shuts off nothing is listed" with scenarios {
  with_tool(() => {
    stdout = """
      Mapped:  6 junctions, 5 pipes, 1,000 liters a day
      Reduced: 4 junctions, 3 pipes, 1,000 liters a day
      Taps without a source: 0 of 1
      Places to check in repairs.csv: 3

      """
    valve = closed_valve("gate7", "49.9,0.35", line_id: "s")
    expect run_in_meters(pieces_with_a_stub() + [valve]) == CommandResult { stdout }
    expect saved_rows("repairs.csv")[2] == "shuts off nothing,valve gate7,,49.900,0.350"
  })
}
