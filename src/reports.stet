// The tables that tie the model back to the map.
import csv
import ./frame { Frame }
import ./names { Names }
import ./network { Network, Stretch }
import ./repair { Finding }
import ./rules
import ./simplify { Model }
import ./supply

pub data Table { header: List<Text>, rows: List<List<Text>> }

// These are opened in spreadsheets, so an id that looks like a formula is escaped.
pub fn Table.to_csv(self) -> Text {
  var writer = csv.Writer.for_people(',', line_ending: :lf)
  writer.write_row(@header)
  for row in @rows { writer.write_row(row) }
  writer.take_text()
}

pub spec fn Table.first_column(self) -> [Text] { @rows.filter_map(row => row.first()) }

data Fate { stretch: Stretch, new_pipe: Text = "", how: Text }

pub fn pipe_map(model: Model, names: Names) -> Table {
  var fates = model.omitted.map(gone => Fate { stretch: gone.stretch, how: gone.reason.text })
  for at, pipe in model.network.pipes {
    how = if pipe.stretches.size == 1 { "kept" } else { "combined" }
    for stretch in pipe.stretches { fates.push(Fate { stretch, new_pipe: names.pipes[at], how }) }
  }

  fates.sort_by(fate => (fate.stretch.line_id[..], fate.stretch.from_m))
  var table = Table { header: ["old_pipe", "from_m", "to_m", "new_pipe", "fate"], rows: [] }
  for fate in fates {
    part = fate.stretch
    table.rows.push([
      part.line_id,
      part.from_m.to_fixed(2),
      part.to_m.to_fixed(2),
      fate.new_pipe,
      fate.how,
    ])
  }

  table
}

pub fn tap_map(reduced: Network, names: Names) -> Table {
  var table = Table { header: ["tap", "liters_per_day", "junction"], rows: [] }
  for placed in reduced.taps {
    table.rows.push([placed.tap.id, "{placed.tap.liters_per_day}", names.node(placed.node)])
  }

  table
}

// This takes the full network, where a tap is still in its mapped place and has all of its pipes.
pub fn unsupplied_taps(full: Network, frame: Frame) -> Table {
  claim result.first_column() == rules.dry_taps(full)

  supplies = supply.of_nodes(full)
  var table = Table { header: ["tap", "liters_per_day", "reason", "x", "y"], rows: [] }
  for at, placed in full.taps {
    invariant table.first_column() == rules.dry_taps_among(full, full.taps[..at])

    if supplies[placed.node] is :supplied { continue }
    cells: List<Text> = [
      placed.tap.id,
      "{placed.tap.liters_per_day}",
      supplies[placed.node].explanation,
    ]
    table.rows.push(cells + frame.format(full.nodes[placed.node].position))
  }

  table
}

pub fn repairs(findings: [Finding], frame: Frame) -> Table {
  var table = Table { header: ["outcome", "features", "gap_m", "x", "y"], rows: [] }
  for found in findings {
    gap = found.gap_m.map(meters => meters.to_fixed(2)) else ""
    cells: List<Text> = [found.outcome.text, found.features.join(" + "), gap]
    table.rows.push(cells + frame.format(found.position))
  }

  table
}
