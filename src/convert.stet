// The whole job, from a checked map to the text of the files. It uses no ports.
import ./abandoned { Abandoned }
import ./assemble { Assembled, assemble }
import ./draft { Draft, Study, draft, keeps_bound, readings_of }
import ./epanet { Places }
import ./flows { Unsolved }
import ./names { Names }
import ./network { Network }
import ./pressure { Reading }
import ./reports { Table }
import ./resistance { Formula }
import ./rules
import ./simplify { Goal, Model }
import ./supply
import ./survey { Survey }

pub data OutputFile { name: Text, contents: Text }

pub data Output {
  files: List<OutputFile>,
  summary: List<Text>,
  // What the files were made from: the network before and after simplifying, its dry taps, how it
  // was rounded, and its pressures.
  full: Assembled,
  reduced: Network,
  unsupplied: Table,
  places: Places,
  readings: List<Reading?>?,
}

pub fn convert(
  survey: Survey,
  formula: Formula,
  snap_m: F64,
  goal: Goal,
  study: Study? = none,
) -> Output {
  claim if succeeds { rules.has_equipment_of(result.reduced, survey.points) }

  // The demands that are written in model.inp add up to the map's.
  claim if succeeds {
    demands = result.reduced.junctions().values()
    result.files[0].name == "model.inp"
      and epanet.lists_demands(result.files[0].contents, demands)
      and demands.sum() == rules.total_demand(survey.points)
  }

  // The full network is the one that `assemble` built, so its claims about crossings and valves
  // hold.
  claim if succeeds { identical(result.full, assemble(survey, snap_m)) }
  claim if succeeds {
    rules.taps_pass_no_device(result.full.network, result.reduced)
      and rules.joins_nothing_new(result.full.network, result.reduced)
      and rules.taps_keep_their_supply(result.full.network, result.reduced)
  }

  // The taps that are listed are exactly those that have no source in the model that's written.
  claim if succeeds {
    result.files[3].name == "unsupplied-taps.csv"
      and result.files[3].contents == result.unsupplied.to_csv()
      and result.unsupplied.first_column() == rules.dry_taps(result.reduced)
  }

  // What `drop_abandoned` leaves out is just the abandoned parts, and pipe-map.csv has all of it.
  claim if succeeds {
    any model: Model {
      identical(model.network, result.reduced)
        and model.leaves_out(result.full.network, goal)
        and result.files[1].name == "pipe-map.csv"
        and result.files[1].contents == reports.pipe_map(model, Names.of(result.reduced)).to_csv()
    }
  }

  claim if succeeds and goal.max_junctions is some(limit) {
    result.reduced.junctions().size <= limit
  }

  // The pressures are worked out from the model that's written, and are within any bound.
  claim if succeeds {
    result.files[0].contents == epanet.format(
      result.reduced,
      Names.of(result.reduced),
      survey.frame,
      formula.headloss,
      result.places,
    )
  }

  claim if succeeds and study is some(given) {
    result.readings is some(readings)
      and identical(
        readings,
        readings_of(result.full.network, result.reduced, result.places, formula, given.peak),
      )
      and if given.max_shift_m is some(bound) { keeps_bound(readings, bound) }
  }

  // A valid map is refused only if it has more junctions than the limit, or flows that can't be
  // solved.
  claim if assemble(survey, snap_m) returns built {
    if built.network.junctions() returns mapped {
      succeeds
        or (goal.max_junctions is some(limit) and mapped.size > limit)
        or (study is not none and fails Unsolved)
    }
  }

  full = assemble(survey, snap_m)
  Draft { model, places, readings } = draft(full.network, formula, goal, study)
  names = Names.of(model.network)
  unsupplied = reports.unsupplied_taps(full.network, survey.frame)
  files: List<OutputFile> = [
    file("model.inp", epanet.format(model.network, names, survey.frame, formula.headloss, places)),
    file("pipe-map.csv", reports.pipe_map(model, names).to_csv()),
    file("tap-map.csv", reports.tap_map(model.network, names, readings).to_csv()),
    file("unsupplied-taps.csv", unsupplied.to_csv()),
    file("repairs.csv", reports.repairs(full.findings, survey.frame).to_csv()),
  ]

  var summary: List<Text> = [
    "Mapped:  {describe(full.network)}",
    "Reduced: {describe(model.network)}",
    "Taps without a source: {unsupplied.rows.size} of {full.network.taps.size}",
    "Places to check in repairs.csv: {full.findings.size}",
  ]

  if goal.drop_abandoned { summary.push(describe_abandoned(model.abandoned)) }

  proof rules.same_taps_are_dry(full.network, model.network, full.network.taps.size)
  Output {
    files,
    summary: summary
      + reports.pressure_lines(model.network, readings else [])
      + warnings(model.network),
    full,
    reduced: model.network,
    unsupplied,
    places,
    readings,
  }
}

fn file(name: Str, take contents: Text) -> OutputFile { OutputFile { name, contents } }

fn describe(network: Network) -> Text {
  junctions = network.junctions()
  pipes = network.pipes.size.with_noun("pipe", "pipes")
  "{junction_count(junctions.size)}, {pipes}, {junctions.values().sum().with_commas()} liters a day"
}

fn describe_abandoned(parts: Abandoned) -> Text {
  meters = parts.stretches.sum(stretch => stretch.to_m - stretch.from_m).to_fixed(0)
  "Cut-off parts left out: {parts.part_count}, with {meters.with_commas()} m of pipe"
}

fn warnings(reduced: Network) -> List<Text> {
  supplies = supply.of_nodes(reduced)
  tankless = reduced.junctions().count((node, _) => supplies[node] is :tankless | :no_pipe)
  var lines = List<Text>()
  if tankless > 0 {
    lines.push(
      "Warning: no tank is connected to {junction_count(tankless)}, so the simulator may refuse the model"
    )
  }

  unknown = reduced.junctions().count((node, _) => reduced.nodes[node].elevation_m is none)
  if unknown > 0 {
    lines.push("Warning: the elevation of {junction_count(unknown)} is unknown, and written as 0")
  }

  lines
}

fn junction_count(count: Int) -> Text { count.with_noun("junction", "junctions") }
