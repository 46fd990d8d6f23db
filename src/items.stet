// One item, with all that its screen shows.
import server/backend { User }
import ./history { Entry }
import ./listing { Details }
import ./register { Summary, summarize }
import ./retiring
import ./reviews { Reading, ShownReview, Subject }
import ./state { Standing, State }
import ./team { Colleague }

pub data Reviewer { person: Colleague, standing: Standing }

pub data ItemFile {
  summary: Summary,
  details: Details,
  is_unused: Bool,
  removal_refusal: Text?,
  source: Summary?,
  derived: List<Summary>,
  reviewers: List<Reviewer>,  // All who are qualified, with the independent ones first.
  barred: List<Text>,         // The ids of those who helped write it or its source.
  my_standing: Standing,
  subject: Subject,
  reading: Reading,
  reviews: List<ShownReview>,
  review_refusal: Text?,
  history: List<Entry>,
}

export query get(user: User, db: State, identifier: Text) -> ItemFile {
  code = identifier.upper_ascii()
  item = db.item(user, code)
  reviewers = team.colleagues(db, user, item.qualified)
    .map(person => Reviewer { person, standing: db.standing(person.id, item) })
  derived = db.with_derived(user, code).filter(other => other != code)
  ItemFile {
    summary: summarize(db, user, code),
    details: listing.details_of(item),
    is_unused: db.is_unused(code),
    removal_refusal: retiring.removal_refusal(db, code),
    source: item.source.map(source => summarize(db, user, source)),
    derived: register.summaries(db, user, derived),
    reviewers: reviewers.sorted_by(reviewer => Int(reviewer.standing)),
    barred: db.everyone(user).filter(id => db.standing(id, item) is :wrote_item | :wrote_source),
    my_standing: db.standing(user.id, item),
    history: history.of_item(db, user, code),
    subject: reviews.subject(db, user, code),
    reading: reviews.reading(db, user, code),
    reviews: reviews.newest_first(db, user, code),
    review_refusal: if item.is_retired {
      "This item has been retired."
    } else {
      reviews.refusal_for(db.standing(user.id, item))
    },
  }
}
