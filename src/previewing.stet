// What a lead is shown of an import, before they confirm it.
import fields
import server/backend { User }
import ./evidence
import ./listing { NewItem }
import ./planning { Plan, Update }
import ./records { Item }
import ./spreadsheet { Column, Problem }
import ./state { State }

pub data NewRow {
  row: Int,
  code: Text,
  kind: Text,
  title: Text,
  location: Text,
  source: Text,
  qualified: Text,
}

pub data Change { row: Int, code: Text, column: Text, was: Text, now: Text }

// An item that would lose an approval that counts, and the first row that would cost it that.
pub data Loss { row: Int, code: Text, cause: Text }

pub data LoneReviewer { row: Int, code: Text, reviewer: Text }

pub NewRow is fields.Fields
pub Change is fields.Fields
pub Loss is fields.Fields
pub LoneReviewer is fields.Fields

// Any difference in this stops an import, so it has nothing that unrelated work would change. Its
// lists are in the file's order.
pub data Preview {
  new: List<NewRow> = [],
  changed: Int,  // How many items, each of which has one or more of the changes.
  unchanged: Int,
  changes: List<Change> = [],
  losses: List<Loss> = [],
  lone_reviewers: List<LoneReviewer> = [],
  ignored: List<Text>,
  problems: List<Problem>,
}

pub fn preview_of(db: State, user: User, plan: Plan, ignored: [Text]) -> Preview {
  var preview = Preview {
    changed: plan.updates.size,
    unchanged: plan.unchanged,
    losses: losses_by(db, user, plan.updates),
    ignored,
    problems: plan.problems,
  }

  for addition in plan.additions {
    NewItem { code, kind, title, location, source, qualified } = addition.new
    preview.new.push(NewRow {
      row: addition.row,
      code,
      kind: kind.label,
      title,
      location,
      source: source else "",
      qualified: evidence.qualified_cell(db, user, qualified),
    })

    if lone_reviewer(db, user, Item { kind, title, source, qualified }) is some(reviewer) {
      preview.lone_reviewers.push(LoneReviewer { row: addition.row, code, reviewer })
    }
  }

  for code, update in plan.updates {
    was = db.item(user, code)
    preview.changes.append(changes_by(db, user, code, was, update))
    if lone_reviewer(db, user, Item { ..was, qualified: update.details.qualified })
        is some(reviewer) {
      preview.lone_reviewers.push(LoneReviewer { row: update.row, code, reviewer })
    }
  }

  preview.new.sort_by(it => it.row)
  preview.lone_reviewers.sort_by(it => it.row)
  preview
}

// A source that's new isn't in the register yet, but nor has anyone signed on to it.
fn lone_reviewer(db: State, user: User, item: Item) -> Text? {
  if db.independent_for(item) is [id] { db.name_of(user, id) } else { none }
}

fn changes_by(db: State, user: User, code: Str, item: Item, update: Update) -> List<Change> {
  listing.Details { title, location, qualified } = update.details
  var changed = List<(Column, Text, Text)>()
  if title != item.title { changed.push((:title, item.title, title)) }
  if location != item.location { changed.push((:location, item.location, location)) }
  if qualified != item.qualified {
    changed.push(
      (
        :qualified,
        evidence.qualified_cell(db, user, item.qualified),
        evidence.qualified_cell(db, user, qualified),
      )
    )
  }

  changed.map(((column, was, now)) => Change {
    row: update.row,
    code,
    column: column.label,
    was,
    now,
  })
}

fn losses_by(db: State, user: User, updates: Map<Text, Update>) -> List<Loss> {
  var losses = List<Loss>(), found = Set<Text>()
  for code, update in updates {
    listing.Details { title, location, .. } = update.details
    detail = if location == db.item(user, code).location { "title" } else { "location" }
    for other in db.outdated_by_edit(user, code, title, location) {
      if found.add(other) {
        losses.push(Loss { row: update.row, code: other, cause: "The {detail} of {code} changes." })
      }
    }
  }

  losses
}
