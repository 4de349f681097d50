// Reads the output files back for tests, as the simulator and a spreadsheet would.
import csv
import ./convert { Output }

type CubicMeters = Decimal(3)

// Each section of model.inp has its rows' cells, and each table has its rows without the header.
pub data Written { sections: Map<Text, List<List<Text>>>, tables: Map<Text, List<List<Text>>> }

pub fn Written.of(output: Output) -> Written {
  var written = Written { sections: Map(), tables: Map() }, title = ""
  for file in output.files {
    if file.name.ends_with(".csv") {
      written.tables[file.name] = copy csv.rows(file.contents, ',')[1..]
      continue
    }

    for line in file.contents.lines() {
      cells = line.cut(';').0.words().map(word => "{word}")
      if line.starts_with("[") {
        title = line.trim_prefix("[").trim_suffix("]")
      } else if not cells.is_empty() {
        written.sections.get_or_insert(title, []).push(cells)
      }
    }
  }

  written
}

pub fn Written.rows(self, title: Str) -> List<List<Text>> { @sections.get(title) else [] }

pub fn Written.ids(self, title: Str) -> List<Text> { @rows(title).map(row => row[0]) }

// Each junction's liters a day.
pub fn Written.demands(self) -> Map<Text, Int> {
  Map.of(@rows("JUNCTIONS"), row => {
    (row[0], (CubicMeters.read(row[2]) else panic("a demand is a number")).units)
  })
}

// Checks what holds of the files for any map: that they agree with each other, and that every name
// is declared once.
pub fn Written.check_consistent(self) {
  nodes = @ids("JUNCTIONS") + @ids("TANKS")
  links = @rows("PIPES") + @rows("VALVES") + @rows("PUMPS")
  expect Set.of(nodes).size == nodes.size
  expect Set.of(links.map(row => row[0])).size == links.size
  expect links.all(row => row[1] != row[2] and nodes.has(row[1]) and nodes.has(row[2]))
  expect @ids("COORDINATES").sorted() == nodes.sorted()

  var drawn = Map.of(@ids("JUNCTIONS"), id => (id, 0))
  for row in @tables["tap-map.csv"] {
    drawn.get_or_insert(row[2], 0) += row[1].to_int() else panic("liters are whole")
  }

  expect drawn == @demands()
  expect @tables["pipe-map.csv"].all(row => {
    if row[4] is "kept" | "combined" { @ids("PIPES").has(row[3]) } else { row[3] == "" }
  })
}
