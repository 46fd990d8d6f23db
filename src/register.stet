// The register, as the page lists it.
import fields
import extra/text_order
import server/backend { User }
import ./records { Item, Kind }
import ./state { State, Status }
import ./team

// How many people are still able to review an item.
pub table Cover | label: Str {
  nobody        | "Nobody left"
  one           | "One left"
  several       | "Several"
  not_needed    | "Not needed"
}

// `contributors` and `independent` have people's names.
pub data Summary {
  key code: Text,
  kind: Kind,
  title: Text,
  source: Text?,
  contributors: List<Text>,
  independent: List<Text>,
  cover: Cover,
  status: Status,
}

pub Summary is fields.Fields

pub fn summarize(db: State, user: User, code: Str) -> Summary {
  item = db.item(user, code)
  independent = db.independent_for(item)
  Summary {
    code,
    kind: item.kind,
    title: item.title,
    source: item.source,
    contributors: team.names(db, user, item.contributors),
    independent: team.names(db, user, independent),
    cover: if item.is_retired { :not_needed } else { cover_by(independent.size) },
    status: db.status(item, db.reviews_of(user, code)),
  }
}

table cover_by(reviewers: Size) -> Cover {
  0    => :nobody
  1    => :one
  else => :several
}

// HLR-9 comes before HLR-10.
pub fn summaries(db: State, user: User, codes: [Text]) -> List<Summary> {
  var found = codes.map(code => summarize(db, user, code))
  text_order.sort_by(edit found, summary => summary.code)
  found
}

export query list(user: User, db: State) -> List<Summary> { summaries(db, user, db.codes(user)) }
