// The tables that tie the model back to the map.
import csv
import ./finding { Finding, Outcome }
import ./frame { Frame }
import ./names { Names }
import ./network { Network, Stretch }
import ./pressure { Reading }
import ./rules
import ./simplify { Model }
import ./supply

pub data Table { header: List<Text>, rows: List<List<Text>> }

// These are opened in spreadsheets, so an id that looks like a formula is escaped.
pub fn Table.to_csv(self) -> Text {
  var writer = csv.Writer.for_people(',', line_ending: :lf)
  writer.write_row(@header)
  for row in @rows { writer.write_row(row) }
  writer.take_text()
}

pub spec fn Table.first_column(self) -> [Text] { @rows.filter_map(row => row.first()) }

data Fate { stretch: Stretch, new_pipe: Text = "", how: Text }

pub fn pipe_map(model: Model, names: Names) -> Table {
  // Every stretch that's left out has a row, with its reason and no new pipe.
  claim every gone in model.omitted {
    any row in result.rows { is_row_for(row, gone.stretch, "", gone.reason.text) }
  }

  claim every stretch in model.abandoned.stretches {
    any row in result.rows { is_row_for(row, stretch, "", "cut off from every tank") }
  }

  // An abandoned part is tankless, so it has the same words here as in repairs.csv.
  var fates = model.omitted.map(gone => Fate { stretch: gone.stretch, how: gone.reason.text })
    + model.abandoned.stretches.map(stretch => Fate { stretch, how: Outcome.tankless.text })
  for at, pipe in model.network.pipes {
    how = if pipe.stretches.size == 1 { "kept" } else { "combined" }
    for stretch in pipe.stretches { fates.push(Fate { stretch, new_pipe: names.pipes[at], how }) }
  }

  fates.sort_by(fate => (fate.stretch.line_id[..], fate.stretch.from_m))
  var table = Table { header: ["old_pipe", "from_m", "to_m", "new_pipe", "fate"], rows: [] }
  for at, fate in fates {
    invariant table.rows.size == at and every earlier, row in table.rows {
      is_row_for(row, fates[earlier].stretch, fates[earlier].new_pipe, fates[earlier].how)
    }

    part = fate.stretch
    table.rows.push([
      part.line_id,
      part.from_m.to_fixed(2),
      part.to_m.to_fixed(2),
      fate.new_pipe,
      fate.how,
    ])
  }

  table
}

pub spec fn is_row_for(row: [Text], stretch: Stretch, new_pipe: Str, fate: Str) -> Bool {
  row.size == 5
    and row[0] == stretch.line_id
    and row[1] == stretch.from_m.to_fixed(2)
    and row[2] == stretch.to_m.to_fixed(2)
    and row[3] == new_pipe
    and row[4] == fate
}

pub fn tap_map(reduced: Network, names: Names, readings: List<Reading?>? = none) -> Table {
  var table = Table { header: ["tap", "liters_per_day", "junction"], rows: [] }
  for placed in reduced.taps {
    table.rows.push([placed.tap.id, "{placed.tap.liters_per_day}", names.node(placed.node)])
  }

  if readings is some(given) {
    table.header.extend(["mapped_pressure_m", "model_pressure_m", "shift_m"])
    for tap, reading in given { table.rows[tap].append(pressure_cells(reading)) }
  }

  table
}

fn pressure_cells(reading: Reading?) -> List<Text> {
  found = reading else return ["", "", ""]
  [found.mapped_m, found.model_m, found.shift_m()].map(meters => as_printed(meters).to_fixed(2))
}

// The summary's lines on the worst taps. Of those that print the same, the first is named.
pub fn pressure_lines(reduced: Network, readings: [Reading?]) -> List<Text> {
  var supplied = List<(Text, Reading)>()
  for tap, reading in readings {
    if reading is some(found) { supplied.push((reduced.taps[tap].tap.id, found)) }
  }

  lowest = supplied.min_by(tap => as_printed(tap.1.mapped_m)) else return []
  furthest = supplied.min_by(tap => -as_printed(tap.1.shift_m()).abs()) else return []
  [
    "Lowest pressure at peak: {as_printed(lowest.1.mapped_m).to_fixed(2)} m, at tap {lowest.0}",
    "Largest shift in pressure: {as_printed(furthest.1.shift_m()).abs().to_fixed(2)} m, at tap {furthest.0}",
  ]
}

// Rounding first also keeps a tiny negative number from printing as -0.00.
fn as_printed(meters: F64) -> F64 { meters.round_to(2) }

// This takes the full network, where a tap is still in its mapped place and has all of its pipes.
pub fn unsupplied_taps(full: Network, frame: Frame) -> Table {
  claim result.first_column() == rules.dry_taps(full)

  supplies = supply.of_nodes(full)
  var table = Table { header: ["tap", "liters_per_day", "reason", "x", "y"], rows: [] }
  for at, placed in full.taps {
    invariant table.first_column() == rules.dry_taps_among(full, full.taps[..at])

    if supplies[placed.node] is :supplied { continue }
    cells: List<Text> = [
      placed.tap.id,
      "{placed.tap.liters_per_day}",
      supplies[placed.node].explanation,
    ]
    table.rows.push(cells + frame.format(full.nodes[placed.node].position))
  }

  table
}

pub fn repairs(findings: [Finding], frame: Frame) -> Table {
  var table = Table { header: ["outcome", "features", "gap_m", "x", "y"], rows: [] }
  for found in findings {
    gap = found.gap_m.map(meters => meters.to_fixed(2)) else ""
    cells: List<Text> = [found.outcome.text, found.features.join(" + "), gap]
    table.rows.push(cells + frame.format(found.position))
  }

  table
}
