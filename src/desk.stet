// What needs one person's attention.
import server/backend { User }
import ./register { Summary }
import ./state { State }

pub data Desk {
  to_review: List<Summary> = [],
  last_reviewer_of: List<Summary> = [],
  contributions: List<Summary> = [],
}

export query mine(user: User, db: State) -> Desk {
  var desk = Desk {}
  for summary in register.summaries(db, user, db.in_use(user, db.codes(user))) {
    standing = db.standing(user.id, db.item(user, summary.code))
    if standing is :wrote_item { desk.contributions.push(summary) }
    if standing is not :independent { continue }
    if summary.status is :awaiting_review { desk.to_review.push(summary) }
    if summary.cover is :one { desk.last_reviewer_of.push(summary) }
  }

  // The most pressing come first.
  desk.to_review.sort_by(summary => Int(summary.cover))
  desk.contributions.sort_by(summary => Int(summary.status))
  desk
}
