// Reads a CSV file, as a French or an English spreadsheet saves it. It knows nothing of the
// register.
import calls
import csv
import fields
import unicode
import extra/mime
import /share/import_limits { max_bytes, max_items, too_large }

pub table Column | label: Str {
  item           | "Item"
  kind           | "Kind"
  title          | "Title"
  location       | "Location"
  source         | "Derives from"
  qualified      | "Qualified"
}

// `row` is the number that a spreadsheet shows beside the row.
pub data Problem { row: Int, column: Text, reason: Text }

pub Problem is fields.Fields

pub type Row { pub number: Int, cells: Map<Column, Text> }

// `ignored` has the names of the other columns.
pub data Sheet { rows: List<Row> = [], ignored: List<Text> = [], problems: List<Problem> = [] }

// This is "" for a blank cell or a missing column.
pub fn Row.value(self, column: Column) -> Text { on_one_line(unmarked(@cells.get(column) else "")) }

// The different names in a cell, which has commas between them.
pub fn Row.names(self, column: Column) -> Set<Text> {
  var names = Set<Text>()
  for name in @value(column).split(',') {
    if not is_blank(name) { names.add(unicode.trim(name)) }
  }

  names
}

// Whether the cell is blank, or has the saved text, either as it is or as a download marks it. The
// forms keep the spaces around a text, which make no difference here.
pub fn Row.leaves(self, column: Column, saved: Str) -> Bool {
  cell = @cells.get(column) else return true
  wanted = unicode.trim(saved)
  [unmarked(cell), unicode.trim(cell)].any(
    it => it.is_empty() or it == wanted or on_one_line(it) == wanted
  )
}

// A form's field can't hold a line break, so that becomes a space.
fn on_one_line(text: Str) -> Text {
  text.replace("\r\n", " ").replace("\r", " ").replace("\n", " ")
}

// A French spreadsheet expects semicolons. `:words` keeps it from reading 007 as a number, by
// marking that with a '.
pub fn download_writer(column_count: Size) -> csv.Writer {
  csv.Writer.for_people(';', List.filled(column_count, csv.ColumnFormat.words))
}

// The spaces around a cell may be the text's own, on which its marks depend, or may be padding.
fn unmarked(cell: Str) -> Text {
  unicode.trim(marked_text(cell) else marked_text(unicode.trim(cell)) else cell)
}

// The text that a download writes as exactly this cell by adding apostrophes, if there is one.
fn marked_text(cell: Str) -> Text? {
  text = csv.unescape_formula(cell)
  if text == cell { return none }
  var writer = download_writer(1)
  writer.write_row([text])
  rows = csv.rows(writer.take_text(), ';') catch _ { panic("what a writer writes can be read") }
  if rows is [[written]] and written == cell { text } else { none }
}

// Fails if the file as a whole is refused.
pub fn read_sheet(bytes: [u8]) -> Sheet {
  if bytes.size > max_bytes { fail calls.invalid(too_large) }
  text = decode(bytes) else fail calls.invalid(
    "That file can't be read, since it isn't text in UTF-8 or Windows-1252. Save it as CSV."
  )

  separators: List<csv.Separator> = [';', ',']
  for separator in separators {
    found = read_separated_by(separator, text) catch csv.ParseError(e) {
      fail calls.invalid("That file can't be read, since on line {e.line}, {e.kind.message()}.")
    }

    if found is some(sheet) { return sheet }
  }

  fail calls.invalid(
    "That file can't be read, since it has no Item column. Its first row has to name the columns, with semicolons or commas between them."
  )
}

fn decode(bytes: [u8]) -> Text? {
  if bytes.utf8() is some(text) { return text }
  if bytes.has(0) { return none }  // It's a workbook, or some other file that isn't text.
  mime.decode_web_page_strict(bytes, "text/csv; charset=windows-1252") catch _ { none }
}

// No spreadsheet has more, and a row of millions of cells would exhaust the request's memory.
const max_columns = 16_384

// Returns none if this separator doesn't give an Item column.
fn read_separated_by(separator: csv.Separator, text: Str) -> Sheet? {
  leniency = csv.Leniency { quotes: :allow_bare, trim_around_quotes: true }
  repaired = csv.repair(text, separator, leniency)
  var reader = csv.reader(repaired, separator)
  reader.max_cells = max_columns
  headings = try read_headings(edit reader)
  read_rows(edit reader, headings, separator)
}

// ## The first row

// `names` has each of its cells, and `places` the position of each column that's read.
data Headings {
  names: List<Text>,
  places: Map<Column, Size> = Map(),
  ignored: List<Text> = [],
  problems: List<Problem> = [],
}

// Returns none if they can't be read, or have no Item column.
fn read_headings(edit reader: csv.Reader) -> Headings? {
  if not (next_filled(edit reader) catch _ { false }) { return none }

  names = reader.row.map(name => unicode.words(name).join(" "))  // A heading may be wrapped.
  var headings = Headings { names }, repeated = Set<Column>()
  for at, name in names {
    match Column.all.first_where(column => column.label.equals_no_case_ascii(name)) {
      some(column) if headings.places.has(column) => { _ = repeated.add(column) }
      some(column) => headings.places[column] = at
      none => if not name.is_empty() { headings.ignored.push(name) }
    }
  }

  for column in repeated {
    reason = Text("This column is named more than once.")
    headings.problems.push(Problem { row: reader.row_number, column: column.label, reason })
  }

  if headings.places.has(:item) { headings } else { none }
}

// ## The other rows

fn read_rows(edit reader: csv.Reader, headings: Headings, separator: csv.Separator) -> Sheet {
  var sheet = Sheet { ignored: headings.ignored, problems: headings.problems }
  var unnamed = Set<Size>()
  while next_filled(edit reader) {
    check_item_count(sheet.rows.size + 1)
    for at, cell in reader.row {
      if is_blank(cell) { continue }
      name = headings.names.get(at) else {
        sheet.problems.push(extra_cell(reader.row_number, at, separator))
        break
      }

      if name.is_empty() and unnamed.add(at) { sheet.ignored.push("Column {at + 1}") }
    }

    var cells = Map<Column, Text>()
    for column, at in headings.places { cells[column] = reader.row.get(at) else "" }
    sheet.rows.push(Row { number: reader.row_number, cells })
  }

  sheet
}

fn check_item_count(count: Int) {
  if count > max_items {
    fail calls.invalid(
      "That file has more than {max_items.with_commas()} items, which is the limit. Split it into several."
    )
  }
}

fn extra_cell(row: Int, at: Size, separator: csv.Separator) -> Problem {
  Problem {
    row,
    column: "Column {at + 1}",
    reason: "This row has more cells than the first. Put quotes around a cell that has “{Char(separator)}” in it.",
  }
}

// Goes to the next row that isn't blank, and returns false if there's none.
fn next_filled(edit reader: csv.Reader) -> Bool {
  while reader.next() {
    if not reader.row.all(is_blank) { return true }
  }

  false
}

fn is_blank(cell: Str) -> Bool { unicode.trim(cell).is_empty() }
