// What a lead is shown of an import, before they confirm it.
import fields
import server/backend { User }
import ./evidence
import ./listing { Details, NewItem }
import ./planning { Addition, Plan, Update }
import ./records { Item }
import ./spreadsheet { Column, Problem }
import ./state { State }

pub data NewRow {
  row: Int,
  code: Text,
  kind: Text,
  title: Text,
  location: Text,
  source: Text,
  qualified: Text,
}

pub data Change { row: Int, code: Text, column: Text, was: Text, now: Text }

// An item that would lose an approval that counts, and the first row that would cost it that.
pub data Loss { row: Int, code: Text, cause: Text }

pub data LoneReviewer { row: Int, code: Text, reviewer: Text }

pub NewRow is fields.Fields
pub Change is fields.Fields
pub Loss is fields.Fields
pub LoneReviewer is fields.Fields

// Any difference in this stops an import, so it has nothing that unrelated work would change. Its
// lists are in the file's order.
pub data Preview {
  new: List<NewRow> = [],
  changed: Int,  // How many items, each of which has one or more of the changes.
  unchanged: Int,
  changes: List<Change> = [],
  losses: List<Loss> = [],
  lone_reviewers: List<LoneReviewer> = [],
  ignored: List<Text>,
  problems: List<Problem>,
}

pub fn preview_of(db: State, user: User, plan: Plan, ignored: [Text]) -> Preview {
  claim if succeeds {
    has_rows_for(result.new, plan.additions)
      and has_changes_for(result.changes, db, plan.updates)
      and has_losses_for(result.losses, db, plan.updates)
  }

  Preview {
    new: new_rows(db, user, plan.additions),
    changed: plan.updates.size,
    unchanged: plan.unchanged,
    changes: changes_by(db, user, plan.updates),
    losses: losses_by(db, user, plan.updates),
    lone_reviewers: lone_reviewers(db, user, plan),
    ignored,
    problems: plan.problems,
  }
}

// ## New items

spec fn NewRow.shows(self, new: NewItem) -> Bool {
  @code == new.code
    and @kind == new.kind.label
    and @title == new.title
    and @location == new.location
    and @source == (new.source else "")
}

spec fn has_rows_for(rows: [NewRow], additions: [Addition]) -> Bool {
  (every addition in additions {
    any row in rows { row.shows(addition.new) }
  })
    and every row in rows {
      any addition in additions { row.shows(addition.new) }
    }
}

fn new_rows(db: State, user: User, additions: [Addition]) -> List<NewRow> {
  claim has_rows_for(result, additions)

  rows = additions.map(addition => NewRow {
    row: addition.row,
    code: addition.new.code,
    kind: addition.new.kind.label,
    title: addition.new.title,
    location: addition.new.location,
    source: addition.new.source else "",
    qualified: evidence.qualified_cell(db, user, addition.new.qualified),
  })

  rows.sorted_by(it => it.row)
}

// ## Changes

// Whether the list has this change if the two differ, and otherwise none to that column of the
// item.
pub spec fn shows_change(
  changes: [Change],
  code: Text,
  column: Column,
  was: Text,
  now: Text,
) -> Bool {
  (was == now or any it in changes { it.code == code and it.column == column.label })
    and every it in changes {
      if it.code == code and it.column == column.label {
        was != now and it.was == was and it.now == now
      }
    }
}

spec fn shows_update(changes: [Change], code: Text, was: Item, now: Details) -> Bool {
  shows_change(changes, code, :title, was.title, now.title)
    and shows_change(changes, code, :location, was.location, now.location)
    and (was.qualified == now.qualified
      or any it in changes { it.code == code and it.column == Column.qualified.label })
}

spec fn has_changes_for(changes: [Change], db: State, updates: Map<Text, Update>) -> Bool {
  (every it in changes { updates.has(it.code) }) and every code, update in updates {
    db.listed(code) is some(was) and shows_update(changes, code, was, update.details)
  }
}

fn changes_by(db: State, user: User, updates: Map<Text, Update>) -> List<Change> {
  claim if succeeds { has_changes_for(result, db, updates) }

  var changes = List<Change>()
  for code, update in updates {
    invariant every it in changes { updates.has(it.code) and not _rest.has(it.code) }
    invariant every other, done in updates {
      _rest.has(other)
        or (db.listed(other) is some(was) and shows_update(changes, other, was, done.details))
    }

    changes.append(changes_to(db, user, code, db.item(user, code), update))
  }

  changes
}

fn changes_to(db: State, user: User, code: Str, item: Item, update: Update) -> List<Change> {
  claim shows_update(result, code, item, update.details)
  claim every it in result { it.code == code }

  Details { title, location, qualified } = update.details
  var changes = List<Change>()
  row = update.row
  if title != item.title {
    changes.push(Change { row, code, column: Column.title.label, was: item.title, now: title })
  }

  if location != item.location {
    changes.push(Change {
      row,
      code,
      column: Column.location.label,
      was: item.location,
      now: location,
    })
  }

  if qualified != item.qualified {
    was = evidence.qualified_cell(db, user, item.qualified)
    now = evidence.qualified_cell(db, user, qualified)
    changes.push(Change { row, code, column: Column.qualified.label, was, now })
  }

  changes
}

// ## Warnings

spec fn is_outdated_by(db: State, other: Text, code: Text, now: Details) -> Bool {
  db.can_lose_approval_spec(other)
    and db.listed(code) is some(was)
    and ((other == code and (now.title != was.title or now.location != was.location))
      or (db.listed(other)?.source == code and now.location != was.location))
}

spec fn has_losses_for(losses: [Loss], db: State, updates: Map<Text, Update>) -> Bool {
  every other: Text {
    (any loss in losses { loss.code == other })
      == any code, update in updates { is_outdated_by(db, other, code, update.details) }
  }
}

fn losses_by(db: State, user: User, updates: Map<Text, Update>) -> List<Loss> {
  claim if succeeds { has_losses_for(result, db, updates) }

  var losses = List<Loss>(), found = Set<Text>()
  for code, update in updates {
    invariant every other: Text {
      found.has(other) == any loss in losses { loss.code == other }
    }

    invariant every other: Text {
      found.has(other) == any done, earlier in updates {
        not _rest.has(done) and is_outdated_by(db, other, done, earlier.details)
      }
    }

    Details { title, location, .. } = update.details
    detail = if location == db.item(user, code).location { "title" } else { "location" }
    outdated = db.outdated_by_edit(user, code, title, location)
    spec before = found
    for at, other in outdated {
      invariant every it: Text {
        found.has(it) == any loss in losses { loss.code == it }
      }

      invariant every it: Text { found.has(it) == (before.has(it) or outdated[..at].has(it)) }

      if found.add(other) {
        losses.push(Loss { row: update.row, code: other, cause: "The {detail} of {code} changes." })
      }
    }
  }

  losses
}

// A source that's new isn't in the register yet, but nor has anyone signed on to it.
fn lone_reviewers(db: State, user: User, plan: Plan) -> List<LoneReviewer> {
  var found = List<LoneReviewer>()
  for addition in plan.additions {
    NewItem { code, source, qualified, .. } = addition.new
    [id] = db.independent_for_new(source, qualified) else continue
    found.push(LoneReviewer { row: addition.row, code, reviewer: db.name_of(user, id) })
  }

  for code, update in plan.updates {
    item = Item { ..db.item(user, code), qualified: update.details.qualified }
    [id] = db.independent_for(item) else continue
    found.push(LoneReviewer { row: update.row, code, reviewer: db.name_of(user, id) })
  }

  found.sorted_by(it => it.row)
}
