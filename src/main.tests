// The command as a whole: its example, its exit codes and bad input. end_to_end/ has the other
// tests that run it, by subject.
import server/scenarios { CommandResult, read_file, run_command, write_file }
import ./fixtures/features { pipe, tank, tank_and_stand, tap }
import ./fixtures/tool { camp, hazen_williams, refusal, run_in_meters, usual, with_tool }

test "the example camp" with scenarios {
  with_tool(() => {
    stdout = """
      Mapped:  17 junctions, 15 pipes, 27,155 liters a day
      Reduced: 13 junctions, 10 pipes, 27,155 liters a day
      Taps without a source: 1 of 6
      Places to check in repairs.csv: 8
      Warning: no tank is connected to 2 junctions, so the simulator may refuse the model

      """
    expect run_command(usual) == CommandResult { stdout }
    expect read_file("out/unsupplied-taps.csv") is some(table) and table.contains("\nnew-1,4000,")
    expect read_file("out/model.inp") is some(model)
      and model.contains(" 597.000 3.000 ;elevation estimated")

    write_file("camp", camp.replace(`"elevation_m": 589`, `"elevation_m": null`))
    expect run_command(usual).stdout.contains("the elevation of 2 junctions is unknown")
  })
}

test "a limit is met, or else nothing is written" with scenarios {
  with_tool(() => {
    expect run_command("{usual} --max-junctions 5") == refusal(
      1,
      "the model still has 11 junctions, and the limit is 5. A larger --trim may help",
    )
    expect read_file("out/model.inp") is none
    expect run_command("{usual} --max-junctions 11").stdout.contains("Reduced: 11 junctions")
  })
}

test "bad input exits with 2, and a failed save with 3" with scenarios {
  with_tool(() => {
    expect run_command("{usual} gone") == refusal(2, "gone: no such file or folder")
    expect run_command("{usual} camp").stderr.starts_with("pipemodel: there's more than one pipe")
    for option in ["--snap 0", "--snap nan", "--trim -1", "--max-junctions -1"] {
      expect run_command("{usual} {option}").exit_code == 2
    }

    expect run_command("camp --formula hw --out camp").exit_code == 3
    write_file("camp", camp.replace(`"diameter_mm": 75`, `"diameter_mm": 0`))
    expect run_command(usual)
      == refusal(2, `camp: "features[1].properties.diameter_mm": must be from 1 to 100000`)
  })
}

test "two taps with one id are refused" with scenarios {
  with_tool(() => {
    taps: List<Text> = ["50,0", "100,0"].map(at => tap("stand9", at, elevation_m: none))
    expect run_in_meters(taps + [tank("K", "0,0", 620), pipe("main", "0,0 100,0")])
      == refusal(2, "there's more than one tap stand9")
  })
}

test "a file in the output folder's place is left alone, and no summary is printed" with scenarios {
  with_tool(() => {
    write_file("out", "a file, not a folder")
    failed = run_in_meters(tank_and_stand() + [pipe("main", "0,0 100,0")])
    expect failed.exit_code == 3 and failed.stdout == ""
    expect read_file("out") == "a file, not a folder"
  })
}

test "a damaged map is refused or converted, and never crashes" (position: u16, new_byte: u8) {
  var source = copy camp.bytes, drawing = Drawing {}
  source[Int(position) % source.size] = new_byte
  geojson.read_into(edit drawing, source, :degrees) catch _ { return }
  formula = read_formula(hazen_williams)
  _ = convert(Survey.of(drawing, :degrees), formula, 1.0, Goal {
    trim_m: 10.0,
  }) catch InvalidMap(_) {
    return
  }
}
