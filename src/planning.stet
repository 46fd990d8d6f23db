// Works out what a spreadsheet's rows would do to the register, and which of them are errors.
import graph
import server/backend { User }
import /share/item_limits { max_location, max_title }
import ./evidence
import ./listing { Details, NewItem }
import ./records { Code, Item, Kind, Location, Title }
import ./spreadsheet { Column, Problem, Row, Sheet }
import ./state { State }

pub data Addition { row: Int, new: NewItem }
pub data Update { row: Int, details: Details }

// A row that has a problem is in none of the others.
pub data Plan {
  additions: List<Addition> = [],      // Each comes after its source.
  updates: Map<Text, Update> = Map(),  // by code, in the file's order
  unchanged: Int = 0,
  problems: List<Problem> = [],
}

// What's wrong with a row's cells.
type Faults = Map<Column, Text>

// The ids of those who have each name.
type People = Map<Text, List<Text>>

// What a row does, if it has no fault.
type Effect = lists(NewItem) | updates(Details) | nothing

pub fn plan_for(db: State, user: User, sheet: Sheet) -> Plan {
  (people, outline) = (db.people_by_name(user), outline_of(db, user, sheet.rows))
  var plan = Plan { problems: sheet.problems }, additions = Map<Size, Addition>()
  malformed = Set.of(sheet.problems.map(problem => problem.row))
  for at, row in sheet.rows {
    code = code_in(row, :item)
    var faults = copy outline.faults[at]
    effect: Effect? = if db.is_listed(user, code) {
      effect_on(db, user, people, row, db.item(user, code), edit faults)
    } else {
      new_item_in(db, user, people, row, outline, edit faults).map(new => Effect.lists(new))
    }

    for column in Column.all {
      reason = faults.get(column) else continue
      plan.problems.push(Problem { row: row.number, column: column.label, reason })
    }

    if not faults.is_empty() or malformed.has(row.number) { continue }
    match effect else panic("a row that gives no item has a fault") {
      :lists(new) => additions[at] = Addition { row: row.number, new }
      :updates(details) => plan.updates[code] = Update { row: row.number, details }
      :nothing => plan.unchanged += 1
    }
  }

  plan.additions = outline.sources_first.filter_map(at => additions.get(at))
  plan.problems.sort_by(problem => problem.row)
  plan
}

fn code_in(row: Row, column: Column) -> Text { row.value(column).upper_ascii() }

// ## The file as a whole

// Each of these knows a row by its position.
data Outline { rows_of: Map<Text, List<Size>>, faults: List<Faults>, sources_first: List<Size> }

fn outline_of(db: State, user: User, rows: [Row]) -> Outline {
  var rows_of = Map<Text, List<Size>>()
  for at, row in rows { rows_of.get_or_insert(code_in(row, :item), []).push(at) }

  // A listed item keeps its source, so only new ones can be in a circle.
  sources = graph.Graph.of(rows, (edges, row) => {
    source = code_in(row, :source)
    if source.is_empty() or db.is_listed(user, code_in(row, :item)) { return }
    if rows_of.get(source) is some(found) { edges.add(found[0]) }
  })

  circles = sources.strongly_connected_components()
  var faults = List.filled(rows.size, Map<Column, Text>())
  for at, row in rows {
    code = code_in(row, :item)
    if Code.of(code) is none {
      faults[at][:item] =
        "Give an identifier of up to 40 letters, digits, hyphens and dots, as in HLR-012."
    } else if rows_of[code].first_where(other => other != at) is some(other) {
      faults[at][:item] = "{code} is also in row {rows[other].number}."
    }

    if sources.is_on_cycle(circles, at) {
      faults[at][:source] =
        "This makes a circle, since {code_in(row, :source)} would in turn derive from {code}."
    }
  }

  order = sources.postorder(List.filled_by(rows.size, at => at))
  Outline { rows_of, faults, sources_first: order.map(at => Size(at)) }
}

// ## A row that lists an item

// Reads every cell, so that each fault is found. Returns none if one that the item needs has one.
fn new_item_in(
  db: State,
  user: User,
  people: People,
  row: Row,
  outline: Outline,
  edit faults: Faults,
) -> NewItem? {
  kind = kind_in(row, edit faults)
  title = title_in(row, edit faults)
  location = location_in(row, edit faults)
  source = source_in(db, user, row, outline, edit faults)
  qualified = first_qualified_in(db, people, row, source, edit faults)

  // For a blank cell, this takes the place of any other reason.
  for (column, need) in needs {
    if row.value(column).is_empty() { faults[column] = "A new item needs {need}." }
  }

  NewItem {
    code: try Code.of(code_in(row, :item)),
    kind: try kind,
    title: try title,
    location: try location,
    source,
    qualified: try qualified,
  }
}

const needs: List<(Column, Text)> = [
  (:kind, "a kind"),
  (:title, "a title"),
  (:qualified, "qualified reviewers"),
]

fn source_in(db: State, user: User, row: Row, outline: Outline, edit faults: Faults) -> Text? {
  source = code_in(row, :source)
  if source.is_empty() { return none }
  if db.is_listed(user, source) {
    if db.item(user, source).is_retired { faults[:source] = "{source} has been retired." }
  } else if not outline.rows_of.has(source) {
    faults[:source] = "{source} is neither in the register nor in this file."
  }

  source
}

fn first_qualified_in(
  db: State,
  people: People,
  row: Row,
  source: Text?,
  edit faults: Faults,
) -> List<Text>? {
  ids = try people_in(people, row, edit faults)
  listing.first_qualified(db, source, ids.into_list()) catch e {
    faults[:qualified] = e.message
    none
  }
}

// ## A row for an item that's listed

fn effect_on(
  db: State,
  user: User,
  people: People,
  row: Row,
  was: Item,
  edit faults: Faults,
) -> Effect {
  check_place(row, was, edit faults)
  var item = copy was
  fill_in_texts(row, edit item, edit faults)
  if not row.leaves(:qualified, evidence.qualified_cell(db, user, was.qualified)) {
    fill_in_qualified(db, people, row, edit item, edit faults)
  }

  if item == was { :nothing } else { :updates(listing.details_of(item)) }
}

fn check_place(row: Row, item: Item, edit faults: Faults) {
  if kind_in(row, edit faults) is some(kind) and kind != item.kind {
    faults[:kind] = "It's listed as a {item.kind.label.lower_ascii()}, which can't be changed."
  }

  source = code_in(row, :source)
  if not source.is_empty() and item.source != source {
    faults[:source] = "It derives from {item.source else "nothing"}, which can't be changed."
  }
}

const retired = "It has been retired, so it can't be changed."

fn fill_in_texts(row: Row, edit item: Item, edit faults: Faults) {
  if not row.leaves(:title, item.title) {
    if item.is_retired {
      faults[:title] = retired
    } else if title_in(row, edit faults) is some(title) {
      item.title = title
    }
  }

  if not row.leaves(:location, item.location) {
    if item.is_retired {
      faults[:location] = retired
    } else if location_in(row, edit faults) is some(location) {
      item.location = location
    }
  }
}

fn fill_in_qualified(db: State, people: People, row: Row, edit item: Item, edit faults: Faults) {
  ids = people_in(people, row, edit faults) else return
  if ids.same_as(Set.of(item.qualified)) and not ids.is_empty() { return }
  if item.is_retired {
    faults[:qualified] = retired
  } else {
    listing.set_qualified(db, edit item, ids.into_list()) catch e { faults[:qualified] = e.message }
  }
}

// ## One cell
// Each of these returns none if it finds a fault.

// A blank cell has no kind, and no fault either.
fn kind_in(row: Row, edit faults: Faults) -> Kind? {
  written = row.value(:kind)
  if written.is_empty() { return none }
  kind = Kind.all.first_where(it => it.label.equals_no_case_ascii(written))
  if kind is none { faults[:kind] = "Write Requirement or Test." }
  kind
}

fn title_in(row: Row, edit faults: Faults) -> Title? {
  title = Title.of(row.value(:title))
  if title is none { faults[:title] = "Keep this to {max_title} characters." }
  title
}

fn location_in(row: Row, edit faults: Faults) -> Location? {
  location = Location.of(row.value(:location))
  if location is none {
    faults[:location] = "Keep this to {max_location} characters."
  }

  location
}

// The ids of those whom Qualified names.
fn people_in(people: People, row: Row, edit faults: Faults) -> Set<Text>? {
  var ids = Set<Text>(), unknown = Set<Text>()
  for name in row.names(:qualified) {
    match people.get(state.words_of(name)) else [] {
      [] => unknown.add("“{name}”")
      [id] => ids.add(id)
      else => {
        faults[:qualified] = "Several people are called “{name}”, so use the item's form."
        return none
      }
    }
  }

  if unknown.is_empty() { return ids }
  faults[:qualified] = "Nobody is called {unknown.into_list().join(" or ")}."
  none
}
