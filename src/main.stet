// pipemodel MAP... --formula FILE --out FOLDER
//
// Reads the command line and the files, and saves what the convert module makes of them.
import cli
import file_changes
import io
import json
import system
import ./circuit { Peak }
import ./convert { OutputFile, convert }
import ./draft { Study }
import ./flows { Unsolved }
import ./geojson
import ./resistance { read_coefficient, read_formula }
import ./simplify { Goal, TooManyJunctions }
import ./survey { Drawing, InvalidMap, Survey, Units }

// Turns a hand-mapped water network into a compact EPANET model.
data Options {
  maps: MapFiles,             // GeoJSON files of pipes and points
  formula: cli.File,          // the resistance formula
  out: cli.File,              // where to write the model and its tables
  max_junctions: Size?,       // the most junctions that the simulator allows
  snap: SnapDistance = 1.0,   // the widest gap to close
  trim: TrimDistance = 10.0,  // the longest dead end to trim
  drop_cut_off: Bool,         // leave out the parts that have no tank, tap, valve or pump
  meters: Bool,               // coordinates are meters, not longitude and latitude
  peak: PeakFactor?,          // report pressures when taps draw this many times their average
  max_shift: MaxShift?,       // the most that simplifying may shift a tap's pressure at peak
} where max_shift is none or peak is not none, "--max-shift needs --peak"

Options is cli.Cli {
  maps as "MAP",
  formula as "--formula FILE",
  out as "-o --out FOLDER",
  snap as "--snap METERS",
  trim as "--trim METERS",
  peak as "--peak FACTOR",
  max_shift as "--max-shift METERS"
}

type MapFiles = List<cli.File> where it.size > 0
type SnapDistance = F64 where 0.01 <= it <= 1000.0, "must be from 0.01 to 1000"
type TrimDistance = F64 where it >= 0.0, "must be 0 or more"
type PeakFactor = F64 where 1.0 <= it <= 100.0, "must be from 1 to 100"
type MaxShift = F64 where it >= 0.01, "must be 0.01 or more"

// Nothing is saved but what `convert` returned, so a refused map or limit leaves no model.
claim before save(_, files) {
  last convert returned output and identical(files, output.files)
}

claim never uses files except [files.read, save]

data BadFile { message: Text }
data SaveFailed { message: Text }

pub fn main() -> u8 {
  options = cli.read<Options>("pipemodel") catch e { return cli.report(e) }
  run(options) catch failure {
    return match failure {
      TooManyJunctions(e) if options.max_shift is not none => report(1, [
        "the model still has {e.fewest} junctions within --max-shift, and the limit is {e.allowed}. "
          + "A larger --max-shift or --trim may help",
      ])
      TooManyJunctions(e) => report(1, [
        "the model still has {e.fewest} junctions, and the limit is {e.allowed}. A larger --trim may help",
      ])
      Unsolved(_) => report(2, [
        "the flows at peak can't be solved. Check the demands, the diameters and the formula's coefficient",
      ])
      BadFile(e) => report(2, [e.message])
      InvalidMap(e) => report(2, e.problems)
      SaveFailed(e) => report(3, [e.message])
    }
  }

  0
}

fn run(options: Options) {
  claim before convert(survey, _, _, goal, study) {
    goal.max_junctions == options.max_junctions
      and goal.drop_abandoned == options.drop_cut_off
      and identical(study?.max_shift_m, options.max_shift)
      and last Survey.of returned checked
      and identical(survey, checked)
  }

  (formula, peak) = read_json(options.formula, source => {
    (
      read_formula(source),
      options.peak.map(factor => Peak { factor, coefficient: read_coefficient(source) }),
    )
  })

  units: Units = if options.meters { :meters } else { :degrees }
  var drawing = Drawing {}
  for map in options.maps {
    read_json(map, source => geojson.read_into(edit drawing, source, units))
  }

  goal = Goal {
    trim_m: options.trim,
    max_junctions: options.max_junctions,
    drop_abandoned: options.drop_cut_off,
  }

  study = peak.map(given => Study { peak: given, max_shift_m: options.max_shift })
  output = convert(Survey.of(drawing, units), formula, options.snap, goal, study)
  save(options.out.path(), output.files) catch e { fail SaveFailed { message: "{e.unquoted()}" } }
  for line in output.summary { Console.print(line) }
}

fn read_json<T: Owned>(file: cli.File, parse: fn([u8]) -> T fails json.Error) -> T {
  source = io.read(file.path()) catch e { fail BadFile { message: "{e.unquoted()}" } }
  parse(source) catch e { fail BadFile { message: "{file}: {e}" } }
}

// Every file is written before any replaces an earlier run's, so a full disk doesn't leave a new
// model beside old tables.
fn save(out: Path, files: [OutputFile]) {
  folder = io.Folder.open_or_create(out)
  file_changes.save_many((edit batch) => {
    for file in files {
      batch.stage(
        folder,
        file.name,
        file_changes.SaveOptions { mode: 0o666 },
        add => add(file.contents),
      )
    }
  })
}

fn report(exit_code: u8, messages: [Text]) -> u8 {
  for message in messages {
    _ = io.report(exit_code, "pipemodel: {system.unquoted_line(message)}")
  }

  exit_code
}
