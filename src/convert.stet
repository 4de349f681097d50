// The whole job, from a checked map to the text of the files. It uses no ports.
import ./assemble { assemble }
import ./elevation
import ./epanet
import ./names { Names }
import ./network { Network }
import ./reports
import ./resistance { Formula }
import ./simplify { Goal, simplify }
import ./supply
import ./survey { Survey }

pub data OutputFile { name: Text, contents: Text }
pub data Output { files: List<OutputFile>, summary: List<Text> }

pub fn convert(survey: Survey, formula: Formula, snap_m: F64, goal: Goal) -> Output {
  var full = assemble(survey, snap_m)
  elevation.estimate_missing(edit full.network)
  model = simplify(full.network, formula, goal)
  names = Names.of(model.network)
  unsupplied = reports.unsupplied_taps(full.network, survey.frame)
  files: List<OutputFile> = [
    file("model.inp", epanet.format(model.network, names, survey.frame, formula.headloss)),
    file("pipe-map.csv", reports.pipe_map(model, names).to_csv()),
    file("tap-map.csv", reports.tap_map(model.network, names).to_csv()),
    file("unsupplied-taps.csv", unsupplied.to_csv()),
    file("repairs.csv", reports.repairs(full.findings, survey.frame).to_csv()),
  ]

  summary: List<Text> = [
    "Mapped:  {describe(full.network)}",
    "Reduced: {describe(model.network)}",
    "Taps without a source: {unsupplied.rows.size} of {full.network.taps.size}",
    "Places to check in repairs.csv: {full.findings.size}",
  ]

  Output { files, summary: summary + warnings(model.network) }
}

fn file(name: Str, take contents: Text) -> OutputFile { OutputFile { name, contents } }

fn describe(network: Network) -> Text {
  junctions = network.junctions()
  pipes = network.pipes.size.with_noun("pipe", "pipes")
  "{junction_count(junctions.size)}, {pipes}, {junctions.values().sum().with_commas()} liters a day"
}

fn warnings(reduced: Network) -> List<Text> {
  supplies = supply.of_nodes(reduced)
  cut_off = reduced.junctions().count((node, _) => supplies[node] is :cut_off | :no_pipe)
  var lines = List<Text>()
  if cut_off > 0 {
    lines.push(
      "Warning: no tank is connected to {junction_count(cut_off)}, so the simulator may refuse the model"
    )
  }

  unknown = reduced.junctions().count((node, _) => reduced.nodes[node].elevation_m is none)
  if unknown > 0 {
    lines.push("Warning: the elevation of {junction_count(unknown)} is unknown, and written as 0")
  }

  lines
}

fn junction_count(count: Int) -> Text { count.with_noun("junction", "junctions") }
