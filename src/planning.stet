// Works out what a spreadsheet's rows would do to the register, and which of them are errors.
import graph
import server/backend { User }
import /share/item_limits { max_location, max_title }
import ./evidence
import ./listing { Details, NewItem }
import ./records { Code, Item, Kind, Location, Title }
import ./spreadsheet { Column, Problem, Row, Sheet }
import ./state { State }

pub data Addition { row: Int, new: NewItem }
pub data Update { row: Int, details: Details }

// A row that has a problem is in none of the others.
pub data Plan {
  additions: List<Addition> = [],      // Each comes after its source.
  updates: Map<Text, Update> = Map(),  // by code, in the file's order
  unchanged: Int = 0,
  problems: List<Problem> = [],
}

// What's wrong with a row's cells.
type Faults = Map<Column, Text>

pub fn plan_for(db: State, user: User, sheet: Sheet) -> Plan {
  (people, outline) = (db.people_by_name(user), outline_of(db, user, sheet.rows))
  var plan = Plan { problems: sheet.problems }, additions = Map<Size, Addition>()
  malformed = Set.of(sheet.problems.map(problem => problem.row))
  for at, row in sheet.rows {
    code = code_in(row, :item)
    was: Item? = if db.is_listed(user, code) { db.item(user, code) } else { none }
    var faults = copy outline.faults[at]
    var item = copy was else start_item(db, user, row, outline, edit faults)
    if was is not none { check_place(row, item, edit faults) }
    fill_in_texts(row, edit item, edit faults)
    if not row.leaves(:qualified, evidence.qualified_cell(db, user, item.qualified)) {
      fill_in_qualified(db, people, row, edit item, edit faults)
    }

    for column in Column.all {
      reason = faults.get(column) else continue
      plan.problems.push(Problem { row: row.number, column: column.label, reason })
    }

    if not faults.is_empty() or malformed.has(row.number) { continue }
    if was is none {
      additions[at] = Addition { row: row.number, new: new_item(code, item) }
    } else if item != was {
      plan.updates[code] = Update { row: row.number, details: listing.details_of(item) }
    } else {
      plan.unchanged += 1
    }
  }

  plan.additions = outline.sources_first.filter_map(at => additions.get(at))
  plan.problems.sort_by(problem => problem.row)
  plan
}

fn code_in(row: Row, column: Column) -> Text { row.value(column).upper_ascii() }

fn new_item(code: Str, item: Item) -> NewItem {
  Item { kind, title, location, source, qualified, .. } = item
  valid = Code.of(code) else panic("a row with an invalid identifier has a fault")
  NewItem { code: valid, kind, title, location, source, qualified }
}

// ## The file as a whole

// Each of these knows a row by its position.
data Outline { rows_of: Map<Text, List<Size>>, faults: List<Faults>, sources_first: List<Size> }

fn outline_of(db: State, user: User, rows: [Row]) -> Outline {
  var rows_of = Map<Text, List<Size>>()
  for at, row in rows { rows_of.get_or_insert(code_in(row, :item), []).push(at) }

  // A listed item keeps its source, so only new ones can be in a circle.
  sources = graph.Graph.of(rows, (edges, row) => {
    source = code_in(row, :source)
    if source.is_empty() or db.is_listed(user, code_in(row, :item)) { return }
    if rows_of.get(source) is some(found) { edges.add(found[0]) }
  })

  circles = sources.strongly_connected_components()
  var faults = List.filled(rows.size, Map<Column, Text>())
  for at, row in rows {
    code = code_in(row, :item)
    if Code.of(code) is none {
      faults[at][:item] =
        "Give an identifier of up to 40 letters, digits, hyphens and dots, as in HLR-012."
    } else if rows_of[code].first_where(other => other != at) is some(other) {
      faults[at][:item] = "{code} is also in row {rows[other].number}."
    }

    if sources.is_on_cycle(circles, at) {
      faults[at][:source] =
        "This makes a circle, since {code_in(row, :source)} would in turn derive from {code}."
    }
  }

  order = sources.postorder(List.filled_by(rows.size, at => at))
  Outline { rows_of, faults, sources_first: order.map(at => Size(at)) }
}

// ## One row

// The title is a stand-in, as is the kind if there's none. The row replaces them, or has a fault.
fn start_item(db: State, user: User, row: Row, outline: Outline, edit faults: Faults) -> Item {
  if row.value(:kind).is_empty() { faults[:kind] = "A new item needs a kind." }
  if row.value(:title).is_empty() { faults[:title] = "A new item needs a title." }
  if row.value(:qualified).is_empty() {
    faults[:qualified] = "A new item needs qualified reviewers."
  }

  var item = Item { kind: kind_in(row, edit faults) else :requirement, title: "?", qualified: [] }
  source = code_in(row, :source)
  if source.is_empty() { return item }
  if db.is_listed(user, source) {
    if db.item(user, source).is_retired { faults[:source] = "{source} has been retired." }
  } else if not outline.rows_of.has(source) {
    faults[:source] = "{source} is neither in the register nor in this file."
  }

  item.source = source
  item
}

fn kind_in(row: Row, edit faults: Faults) -> Kind? {
  written = row.value(:kind)
  if written.is_empty() { return none }
  kind = Kind.all.first_where(it => it.label.equals_no_case_ascii(written))
  if kind is none { faults[:kind] = "Write Requirement or Test." }
  kind
}

fn check_place(row: Row, item: Item, edit faults: Faults) {
  if kind_in(row, edit faults) is some(kind) and kind != item.kind {
    faults[:kind] = "It's listed as a {item.kind.label.lower_ascii()}, which can't be changed."
  }

  source = code_in(row, :source)
  if not source.is_empty() and item.source != source {
    faults[:source] = "It derives from {item.source else "nothing"}, which can't be changed."
  }
}

const retired = "It has been retired, so it can't be changed."

fn fill_in_texts(row: Row, edit item: Item, edit faults: Faults) {
  if not row.leaves(:title, item.title) {
    match Title.of(row.value(:title)) {
      _ if item.is_retired => faults[:title] = retired
      some(title) => item.title = title
      none => faults[:title] = "Keep this to {max_title} characters."
    }
  }

  if not row.leaves(:location, item.location) {
    match Location.of(row.value(:location)) {
      _ if item.is_retired => faults[:location] = retired
      some(location) => item.location = location
      none => faults[:location] = "Keep this to {max_location} characters."
    }
  }
}

fn fill_in_qualified(
  db: State,
  people: Map<Text, List<Text>>,
  row: Row,
  edit item: Item,
  edit faults: Faults,
) {
  var ids = Set<Text>(), unknown = Set<Text>()
  for name in row.names(:qualified) {
    match people.get(state.words_of(name)) else [] {
      [] => unknown.add("“{name}”")
      [id] => ids.add(id)
      else => {
        faults[:qualified] = "Several people are called “{name}”, so use the item's form."
        return
      }
    }
  }

  if not unknown.is_empty() {
    faults[:qualified] = "Nobody is called {unknown.into_list().join(" or ")}."
  } else if ids.same_as(Set.of(item.qualified)) and not ids.is_empty() {
    return
  } else if item.is_retired {
    faults[:qualified] = retired
  } else {
    listing.set_qualified(db, edit item, ids.into_list()) catch e { faults[:qualified] = e.message }
  }
}
