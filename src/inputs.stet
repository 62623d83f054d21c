// Reads the potter's CSV files. Each has a header, and then a row for each material.
import csv
import unicode
import ./chemistry { Analysis, Grams, Material, Portion, Thousandths }
import ./limits { Subject }
import ./oxides { Oxide, oxide_count }

pub data Mistake { line: Size, message: Text }

Mistake is Shown {
  fn text(self) -> Text { "line {@line}: {@message}" }
}

// The materials that have an analysis.
pub type Catalog { by_key: Map<Text, Material> }
  claim every key, material in @by_key { key == unicode.name_key(material.name) }

// Names match whatever their capitals. The material has the spelling from its analysis.
pub fn Catalog.find(self, name: Str) -> Material? {
  claim if result is some(material) { is_same_name(material.name, name) and @has(material) }

  @by_key.get(unicode.name_key(name))
}

// Every kind and then every material, each in the order of the analyses.
pub fn Catalog.subjects(self) -> List<Subject> {
  kinds = Set.of(@by_key.filter_map((_, material) => material.kind))
  kinds.map(kind => Subject.kind(kind))
    + @by_key.map((_, material) => Subject.material(material.name))
}

pub spec fn Catalog.has(self, material: Material) -> Bool {
  @by_key.get(unicode.name_key(material.name)) == material
}

pub spec fn is_same_name(a: Str, b: Str) -> Bool { unicode.name_key(a) == unicode.name_key(b) }

// `cells` are those after the material's name.
data Row { line: Size, name: Text, cells: List<Text>, has_decimal_comma: Bool }
data Table { header: Row, rows: List<Row> }

fn Row.mistake(self, take message: Text) -> Mistake { Mistake { line: @line, message } }

// Leaves out the rows that have only empty cells, which spreadsheets often write. A Dutch
// spreadsheet separates cells with semicolons, because its numbers have a decimal comma.
fn read_rows(text: Str) -> List<Row> {
  has_decimal_comma = text.bytes.first_where(byte => byte is ',' | ';') == ';'
  var reader = csv.reader(text, if has_decimal_comma { ';' } else { ',' }), rows = List<Row>()
  while reader.next() catch e { fail Mistake { line: e.line, message: "{e.kind.message()}" } } {
    cells = reader.row.map(cell => Text(unicode.trim(cell)))
    if cells.all(cell => cell.is_empty()) { continue }
    rows.push(Row { line: reader.line, name: cells[0], cells: copy cells[1..], has_decimal_comma })
  }

  rows
}

fn read_table(text: Str) -> Table {
  claim if succeeds {
    every j in 0..result.rows.size {
      every i in 0..j { not is_same_name(result.rows[i].name, result.rows[j].name) }
    }
  }

  var rows = read_rows(text)
  if rows.is_empty() { fail Mistake { line: 1, message: "the file is empty" } }
  header = rows.remove(0)
  if not header.name.equals_no_case_ascii("material") {
    fail header.mistake("the first column must be headed \"material\"")
  }

  var seen = Set<Text>()
  for at, row in rows {
    invariant every i in 0..at { seen.has(unicode.name_key(rows[i].name)) }
    invariant every j in 0..at {
      every i in 0..j { not is_same_name(rows[i].name, rows[j].name) }
    }

    if row.cells.size != header.cells.size {
      fail row.mistake("expected {header.cells.size + 1} cells, but found {row.cells.size + 1}")
    }

    if row.name.is_empty() { fail row.mistake("the material has no name") }
    if not seen.add(unicode.name_key(row.name)) { fail row.mistake("{row.name} is listed twice") }
  }

  Table { header, rows }
}

fn Row.number(self, column: Size, heading: Str, limit: Thousandths) -> Thousandths {
  cell = @cells[column]

  // There, 2.500 could be either two and a half or two and a half thousand.
  if @has_decimal_comma and cell.has('.') {
    fail @mistake(
      "{heading} of {@name} is \"{cell}\", but with semicolons, write a decimal comma and no points"
    )
  }

  digits = if @has_decimal_comma { cell.replace(",", ".") } else { cell }
  if Thousandths.read(digits) is some(number) and 0 <= number <= limit { return number }
  range = "from 0 to {limit.text().without_trailing_zeros()} with at most 3 decimals"
  fail @mistake("{heading} of {@name} must be a number {range}, not \"{cell}\"")
}

type Column = oxide(Oxide) | loss | kind

fn read_columns(header: Row) -> List<Column> {
  var columns = List<Column>()
  for heading in header.cells {
    column: Column = if heading.equals_no_case_ascii("LOI") {
      :loss
    } else if heading.equals_no_case_ascii("kind") {
      :kind
    } else {
      :oxide(
        Oxide.from_symbol(heading)
          else fail header.mistake("\"{heading}\" isn't LOI or one of {oxides.symbols()}")
      )
    }

    if columns.has(column) { fail header.mistake("there are two columns for {heading}") }
    columns.push(column)
  }

  columns
}

// Reads a table with a column for each oxide and for LOI, in which an empty cell means 0. It may
// have one for the kind too, and each kind keeps the spelling that it first has there.
pub fn read_analyses(text: Str) -> Catalog {
  Table { header, rows } = read_table(text)
  columns = read_columns(header)
  var by_key = Map<Text, Material>(), spellings = Map<Text, Text>()
  for row in rows {
    invariant every key, material in by_key { key == unicode.name_key(material.name) }

    var analysis = Analysis { percents: [0; oxide_count], loss: 0 }
    var kind: Text? = none
    for at, column in columns {
      cell = row.cells[at]
      if cell.is_empty() { continue }
      match column {
        :oxide(oxide) => analysis.percents[Int(oxide)] = row.number(at, header.cells[at], 100)
        :loss => analysis.loss = row.number(at, header.cells[at], 100)
        :kind => kind = spellings.get_or_insert(unicode.name_key(cell), cell)
      }
    }

    if not analysis.is_complete() {
      total = analysis.total_with_loss().text().without_trailing_zeros()
      fail row.mistake("the oxides and LOI of {row.name} add up to {total}%, and not to about 100%")
    }

    by_key[unicode.name_key(row.name)] = Material(row.name, analysis, kind)
  }

  Catalog { by_key }
}

// No material is listed twice, or the sheet could ask for its stock twice over.
pub spec fn has_no_repeats(portions: [Portion]) -> Bool {
  every j in 0..portions.size {
    every i in 0..j {
      not is_same_name(portions[i].material.name, portions[j].material.name)
    }
  }
}

// Reads a recipe or a stock list, whose only other column has to have this heading.
pub fn read_portions(text: Str, heading: Str, catalog: Catalog) -> List<Portion> {
  // No row is left out.
  claim if succeeds {
    any read_table(given) returned table {
      given == text
        and result.size == table.rows.size
        and every i in 0..result.size { is_same_name(result[i].material.name, table.rows[i].name) }
    }
  }

  claim if succeeds { has_no_repeats(result) }
  claim if succeeds {
    every portion in result { catalog.has(portion.material) }
  }

  Table { header, rows } = read_table(text)
  if header.cells.size != 1 or not header.cells[0].equals_no_case_ascii(heading) {
    fail header.mistake("the columns must be \"material\" and \"{heading}\"")
  }

  var portions = List<Portion>()
  for at, row in rows {
    invariant portions.size == at and every i in 0..at {
      catalog.has(portions[i].material) and is_same_name(portions[i].material.name, rows[i].name)
    }

    portions.push(Portion {
      material: catalog.find(row.name) else fail row.mistake("{row.name} has no analysis"),
      weight: row.number(0, heading, chemistry.max_grams),
    })
  }

  portions
}
