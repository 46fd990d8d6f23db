// The register, as the page lists it.
import fields
import extra/text_order
import server/backend { User }
import ./records { Item, Kind }
import ./state { State, Status }
import ./team

// How many people are still able to review an item.
pub table Cover | label: Str {
  nobody        | "Nobody left"
  one           | "One left"
  several       | "Several"
  not_needed    | "Not needed"
}

// `contributors` and `independent` have people's names.
pub data Summary {
  key code: Text,
  kind: Kind,
  title: Text,
  source: Text?,
  contributors: List<Text>,
  independent: List<Text>,
  cover: Cover,
  status: Status,
}

pub Summary is fields.Fields

// This counts different people, and not the entries in a list.
spec fn has_cover(db: State, item: Item, cover: Cover) -> Bool {
  has_one = any id: Text { db.can_review(id, item) }
  has_two = any id: Text, other: Text {
    id != other and db.can_review(id, item) and db.can_review(other, item)
  }

  match cover {
    :not_needed => item.is_retired
    :nobody => not item.is_retired and not has_one
    :one => not item.is_retired and has_one and not has_two
    :several => not item.is_retired and has_two
  }
}

spec fn names_reviewers(db: State, item: Item, names: [Text]) -> Bool {
  every name: Text {
    names.has(name) == any id: Text { db.can_review(id, item) and db.is_called(id, name) }
  }
}

spec fn is_true_of(db: State, summary: Summary) -> Bool {
  opaque

  db.listed(summary.code) is some(item)
    and names_reviewers(db, item, summary.independent)
    and has_cover(db, item, summary.cover)
    and db.has_status(item, db.verdicts_on(summary.code), summary.status)
}

pub fn summarize(db: State, user: User, code: Str) -> Summary {
  claim succeeds == (db.listed(code) is not none)
  claim if succeeds { result.code == code }
  claim if succeeds and db.is_valid() { is_true_of(db, result) }

  item = db.item(user, code)
  independent = db.independent_for(item)
  Summary {
    code,
    kind: item.kind,
    title: item.title,
    source: item.source,
    contributors: team.names(db, user, item.contributors),
    independent: team.names(db, user, independent),
    cover: if item.is_retired { :not_needed } else { cover_by(independent.size) },
    status: db.status(item, db.reviews_of(user, code)),
  }
}

table cover_by(reviewers: Size) -> Cover {
  0    => :nobody
  1    => :one
  else => :several
}

// HLR-9 comes before HLR-10.
pub fn summaries(db: State, user: User, codes: [Text]) -> List<Summary> {
  claim succeeds == every code in codes { db.listed(code) is not none }
  claim if succeeds {
    every code in codes {
      any summary in result { summary.code == code }
    }
  }

  claim if succeeds and db.is_valid() {
    every summary in result { is_true_of(db, summary) }
  }

  var found = codes.map(code => summarize(db, user, code))
  text_order.sort_by(edit found, summary => summary.code)
  found
}

export query list(user: User, db: State) -> List<Summary> {
  // No item is left out, so none can go without its warning.
  claim succeeds and every code: Text {
    if db.listed(code) is not none {
      any summary in result { summary.code == code }
    }
  }

  claim if succeeds and db.is_valid() {
    every summary in result { is_true_of(db, summary) }
  }

  summaries(db, user, db.codes(user))
}
