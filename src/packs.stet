// The list of pack sizes, which is a CSV file with a row for each product.
import csv
import unicode
import ./input { Millimeters, Mistake, parse_millimeters }

pub data Pack {
  code: Text,
  name: Text = "",
  width: Millimeters,
  height: Millimeters,
  depth: Millimeters,
  min_stock: Size = 0,  // A drawing that shows this product has to hold at least this many packs.
}

pub fn Pack.label(self) -> Text {
  if @name.is_empty() { @code } else { "{@code} ({@name})" }
}

// The packs, by their codes.
pub type Catalog = Map<Text, Pack>

pub spec fn is_keyed_by_code(catalog: Catalog) -> Bool {
  every code, pack in catalog { pack.code == code }
}

const required_columns: List<Text> = ["code", "width", "height", "depth"]
const optional_columns: List<Text> = ["name", "min_stock"]

// Where each of those columns is in a row.
type Columns = Map<Text, Int>

pub data PackList { catalog: Catalog, warning: Text? }

pub fn parse(text: Str) -> PackList {
  claim if succeeds { is_keyed_by_code(result.catalog) }

  parse_rows(text) catch csv.ParseError(e) {
    fail Mistake { line: e.line, message: "{e.kind.message()}" }
  }
}

fn parse_rows(text: Str) -> PackList {
  var reader = csv.reader(text, find_separator(text))
  headings: List<Text> = if reader.next() { reader.row } else { [] }
  columns = find_columns(headings, reader.line)

  var catalog = Map<Text, Pack>()
  while reader.next() {
    if reader.row.size != headings.size {
      fail csv.ParseError { line: reader.line, kind: :wrong_cell_count }
    }

    if reader.row.all(cell => cell.is_blank()) { continue }
    pack = parse_pack(reader.row, columns, reader.line)
    if catalog.has(pack.code) {
      fail Mistake { line: reader.line, message: "{pack.code} is listed twice" }
    }

    catalog[pack.code] = pack
  }

  PackList { catalog, warning: unchecked_stock_warning(headings, columns) }
}

// What's inside the cells can mislead the library's guess, so the headings have the last word.
fn find_separator(text: Str) -> csv.Separator {
  guess = csv.guess_separator(text)
  candidates: List<csv.Separator> = [guess, ',', ';', '\t', '|']
  for separator in candidates {
    var reader = csv.reader(text, separator)
    has_headings = reader.next() catch csv.ParseError(_) { false }
    if has_headings and reader.row.any(heading => column_name(heading) == "code") {
      return separator
    }
  }

  guess
}

// This is none for a column that's ignored.
fn column_name(heading: Str) -> Text? {
  name = unicode.words(heading).join("_").lower_ascii().replace("-", "_")
  if required_columns.has(name) or optional_columns.has(name) { name } else { none }
}

// csv.named_reader would refuse a repeated heading even among the columns that are ignored.
fn find_columns(headings: [Text], line: Int) -> Columns {
  var columns = Map<Text, Int>()
  for at, heading in headings {
    name = column_name(heading) else continue
    if columns.has(name) {
      fail Mistake { line, message: "there are two columns named '{name}'" }
    }

    columns[name] = at
  }

  for name in required_columns {
    if not columns.has(name) {
      fail Mistake { line, message: "there's no column named '{name}'" }
    }
  }

  columns
}

// Any ignored column may have been meant as the minimum stock, so this names them all.
fn unchecked_stock_warning(headings: [Text], columns: Columns) -> Text? {
  if columns.has("min_stock") { return none }

  var ignored = Set<Text>()
  for heading in headings {
    shown = unicode.words(heading).join(" ")
    if column_name(heading) is none and not shown.is_empty() { ignored.add(shown) }
  }

  if ignored.is_empty() { return none }
  names = ignored.keys().join(", ")
  "minimum stock isn't checked, since there's no min_stock column. Ignored columns: {names}"
}

fn parse_pack(row: [Text], columns: Columns, line: Int) -> Pack {
  code = cell(row, columns, "code")
  if not is_drawable(code) {
    fail Mistake {
      line,
      message: "a code must be one word that doesn't begin with #, = or [, not '{code}'",
    }
  }

  Pack {
    code,
    name: unicode.words(cell(row, columns, "name")).join(" "),
    width: parse_millimeters(cell(row, columns, "width"), "the width of {code}", line),
    height: parse_millimeters(cell(row, columns, "height"), "the height of {code}", line),
    depth: parse_millimeters(cell(row, columns, "depth"), "the depth of {code}", line),
    min_stock: parse_min_stock(cell(row, columns, "min_stock"), line),
  }
}

// An optional column that's left out reads as if its cells were empty.
fn cell(row: [Text], columns: Columns, name: Str) -> Text {
  if columns.get(name) is some(at) { unicode.trim(row[at]) } else { "" }
}

// In a drawing, these characters begin a comment, a shelf's board and a gap.
fn is_drawable(code: Str) -> Bool {
  first = code.get(0) else return false
  first is not '#' | '=' | '[' and not code.chars.any(c => c.is_space() or c.is_unsafe_to_print())
}

fn parse_min_stock(text: Str, line: Int) -> Size {
  if text.is_empty() { return 0 }
  if text.parse_digits(10) is some(number) and Size.of(number) is some(count) { return count }
  fail Mistake { line, message: "min_stock must be a number of packs, not '{text}'" }
}
