// The register, as the page lists it.
import fields
import extra/text_order
import server/backend { User }
import ./records { Item, Kind }
import ./state { State }
import ./team

// How many people are still able to review an item.
pub table Cover | label: Str {
  nobody        | "Nobody left"
  one           | "One left"
  several       | "Several"
}

// `contributors` and `independent` have people's names.
pub data Summary {
  key code: Text,
  kind: Kind,
  title: Text,
  source: Text?,
  contributors: List<Text>,
  independent: List<Text>,
  cover: Cover,
}

pub Summary is fields.Fields

pub fn summarize(db: State, user: User, code: Str, item: Item) -> Summary {
  independent = db.independent_for(item)
  Summary {
    code,
    kind: item.kind,
    title: item.title,
    source: item.source,
    contributors: team.names(db, user, item.contributors),
    independent: team.names(db, user, independent),
    cover: cover_by(independent.size),
  }
}

table cover_by(reviewers: Size) -> Cover {
  0    => :nobody
  1    => :one
  else => :several
}

export query list(user: User, db: State) -> List<Summary> {
  var summaries = db.all_items(user).map(((code, item)) => summarize(db, user, code, item))
  text_order.sort_by(edit summaries, summary => summary.code)
  summaries
}
