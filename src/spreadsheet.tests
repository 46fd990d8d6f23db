// Each row as its number, and then its values in the order of Column.
fn values(bytes: [u8]) -> List<Text> {
  read_sheet(bytes).rows.map(row => {
    Text("{row.number} {Column.all.map(column => row.value(column)).join("|")}")
  })
}

fn refusal(bytes: [u8]) -> Text {
  _ = read_sheet(bytes) catch e { return e.message }
  ""
}

test "columns come in any order and case, with either separator and any line ending" {
  file =
    "qualified ; ITEM;derives FROM;Title\n \"Anne, Bruno\" ;\u{a0}hlr-1 ;SYS-1;\"A \"\"b\"\"\"\n"
      .replace(";", each(";", ","))
      .replace("\n", each("\n", "\r\n", "\r"))
  expect values(each("", "\u{feff}") + file) == ["2 hlr-1||A \"b\"||SYS-1|Anne, Bruno"]
}

const blanks: List<Text> = [" ", "\u{a0}", "\u{202f}", "\t", "\n", "\r\n", "\r"]

test "a file is read the same, whatever run of blanks stands for each space in its headings" (
  first: u8,
  others: List<u8>,
) {
  run = ([first] + others.first_items(4)).map(pick => blanks[Int(pick) % blanks.size]).join("")
  (separator, ending) = (each(";", ","), each("\n", "\r\n", "\r"))
  headings = Column.all.reversed().map(it => Text(it.label)) + [Text("Not for import")]
  cells = "{ending}Anne;SYS-1;SRD 1;Onset;Test;TC-1;x".replace(";", separator)
  typed = headings.map(it => Text("\"{" {it} ".replace(" ", run)}\""))
  expect read_sheet(typed.join(separator) + cells) == read_sheet(headings.join(separator) + cells)
}

test "the first row decides the separator" {
  expect values("Item;Qualified\nA;Anne, Bruno, Chloé") == ["2 A|||||Anne, Bruno, Chloé"]
  expect values("Item,Title\nA,One; two; three") == ["2 A||One; two; three|||"]
  expect values("Notes, if any;Item\nx, y;A") == ["2 A|||||"]
  expect values("\"Item\",\"Title\"\nA,B") == ["2 A||B|||"]
  expect values("Item\nA") == ["2 A|||||"]
}

test "a file that isn't UTF-8 is read as Windows-1252" {
  file = concat(["Item;Title\nA;", [0xc9, 0xe9, 0x9c, 0x92, 0x80]])
  expect values(file) == ["2 A||Ééœ’€|||"]
}

test "rows are numbered as a spreadsheet shows them, and blank ones are skipped" {
  expect values("\n;\nItem;Title\nA;\"Two\nlines\"\n\n ; \nB\nC;5\" pipe")
    == ["4 A||Two lines|||", "7 B|||||", "8 C||5\" pipe|||"]
}

test "a line break in a cell becomes a space, as it does in a form's field" {
  [row] = read_sheet("Item;Title\nA;\"Two{each("\n", "\r\n", "\r")}lines\"").rows else never
  expect row.value(:title) == "Two lines" and row.leaves(:title, "Two lines")
}

test "other columns are ignored, and those with a name or a value are listed" {
  sheet = read_sheet("Status;Item;;Status;;\nVerified;A;x;;;\n;B;y")
  expect sheet.ignored == ["Status", "Status", "Column 3"] and sheet.problems.is_empty()
}

test "a column that's named twice is an error, and so is a cell beyond the first row's" {
  problems = read_sheet("Item,Qualified,ITEM\nA,Anne,,,\nB,Anne,Bruno,Chloé,Denis").problems
  expect problems.map(it => (it.row, it.column)) == [(1, Text("Item")), (3, "Column 4")]
  expect read_sheet("Item;Kind;kind;KIND").problems.map(it => it.column) == ["Kind"]
}

test "a file that can't be read is refused, with the reason" {
  expect refusal(each("", "\n\n", "Title;Kind\nA;B", "Item\tTitle\nA\tB"))
    .contains("no Item column")
  expect refusal("Item;Title\nA;B\nC;\"D\nE;F").contains("on line 3")
  expect refusal([0x50, 0x4b, 3, 4, 0, 0xff]).contains("Save it as CSV")
  expect refusal(concat(["\u{feff}Item\nChlo", [0xe9]])).contains("Save it as CSV")
}

test "a file may have 5,000 items and 5 MB, and no more" {
  rows = "Item;Notes\n\n" + "A\n".repeat(5_000)
  expect read_sheet(rows).rows.size == 5_000
  expect refusal(rows + "B").contains("more than 5,000 items")

  full = "Item;Notes\nA;".pad_end(5_000_000, 'x')
  expect read_sheet(full).rows.size == 1
  expect refusal(full + "x").contains("larger than 5 MB")
}

test "the ' that a download puts before a cell is no part of its value" {
  expect values("Item;Title;Location\n '007 ;'=1+2;'tis") == ["2 007||=1+2|'tis||"]
  expect values("Item;Title\nA;'\t") == ["2 A|||||"]
}

const awkward = " \u{a0}\u{feff}\t\n\r\u{0}'\";,=-+@07é"

fn spelled(picks: [u8], alphabet: Str) -> Text {
  chars = alphabet.chars.list()
  picks.first_items(6).map(pick => Text("{chars[Int(pick) % chars.size]}")).join("")
}

test "whatever text a download has, its cell leaves that text as it is" (picks: List<u8>) {
  text = spelled(picks, awkward)
  var writer = download_writer(3)
  writer.write_row(["Item", "Title", "Location"])
  writer.write_row(["A", text, text])
  [row] = read_sheet(writer.take_text()).rows else panic("it has one row")
  expect row.leaves(:title, text) and row.leaves(:location, text)
  expect row.leaves(:title, "Other") == row.value(:title).is_empty()
}

// A row whose title is exactly this cell.
fn row_with(cell: Str) -> Row {
  var writer = csv.Writer.for_programs(';')
  writer.write_row(["Item", "Title"])
  writer.write_row(["A", cell])
  copy read_sheet(writer.take_text()).rows[0]
}

test "a cell that has the saved text leaves it, even if it's padded or wrapped" (picks: List<u8>) {
  text = each("", "'") + spelled(picks, awkward)
  expect row_with(each("", " ") + text + each("", " ")).leaves(:title, text)
  line = text.replace("\r", "").replace("\n", "")
  expect row_with("{line}\nend").leaves(:title, "{line} end")
}

// Every text that's left when some of the cell's apostrophes are dropped, or none.
fn remainders(cell: Str) -> List<Text> {
  (before, some(after)) = cell.cut('\'') else return [cell]
  remainders(after).flat_map(rest => [Text("{before}'{rest}"), "{before}{rest}"])
}

fn downloaded(text: Str) -> Text {
  var writer = download_writer(2)
  writer.write_row(["A", text])
  copy csv.rows(writer.take_text(), ';')[0][1]
}

test "a cell is read as written, unless it's just what a download writes for another text" (
  picks: List<u8>,
) {
  cell = each("", "'") + spelled(picks, "''',;\"=-+@07a") + each("", " V")
  meant = remainders(cell).first_where(text => downloaded(text) == cell) else cell
  expect row_with(cell).value(:title) == meant.trim()
}

test "any bytes are read or refused" (bytes: List<u8>) {
  _ = refusal(concat([each("", "Item;Title\n"), bytes]))
}
