// Recording a verdict on an item.
import calls { Seen }
import server/backend { Tx, User }
import ./records { Baseline, Comment, Review, Verdict }
import ./state { Force, Standing, State }

// What someone was looking at when they decided.
pub data Subject { code: Text, title: Text, location: Text, source: Text?, baseline: Baseline }

// What a reviewer was looking at. `edits` counts the changes to its title and location, and to its
// source's location, so that one is noticed even if it has been undone.
pub data Reading { subject: Subject, edits: Int }

pub data ShownReview {
  key number: Int,
  reviewer: Text,
  revision: Int,
  verdict: Verdict,
  comment: Text,
  at: Moment,
  force: Force,
  is_before_revision: Bool,  // Of the item or of its source.
}

pub fn subject(db: State, user: User, code: Str) -> Subject {
  item = db.item(user, code)
  Subject {
    code,
    title: item.title,
    location: item.location,
    source: item.source,
    baseline: db.baseline(item),
  }
}

pub fn reading(db: State, user: User, code: Str) -> Reading {
  shown = subject(db, user, code)
  var edits = db.history_of(user, code).count(event => event.action is :retitled(_) | :relocated(_))
  if shown.source is some(source) {
    edits += db.history_of(user, source).count(event => event.action is :relocated(_))
  }

  Reading { subject: shown, edits }
}

pub fn newest_first(db: State, user: User, code: Str) -> List<ShownReview> {
  (item, reviews) = (db.item(user, code), db.reviews_of(user, code))
  var shown = List<ShownReview>()
  for number, review in reverse reviews {
    shown.push(ShownReview {
      number,
      reviewer: db.name_of(user, review.reviewer_id),
      revision: review.baseline.revision,
      verdict: review.verdict,
      comment: review.comment,
      at: review.at,
      force: db.force(item, reviews, number),
      is_before_revision: not db.is_latest_baseline(item, review.baseline),
    })
  }

  shown
}

export mutation record(
  user: User,
  edit db: State,
  edit tx: Tx,
  seen: Seen<Reading>,
  verdict: Verdict,
  comment: Comment,
) {
  code = seen.value.subject.code
  item = db.item_in_use(user, code)
  if refusal_for(db.standing(tx.user_id, item)) is some(reason) { fail calls.forbidden(reason) }
  seen.check_unchanged(reading(db, user, code))
  if verdict is :changes_requested and comment.is_blank() {
    fail calls.invalid("Say what has to change.", field: "comment")
  }

  db.add_review(code, Review {
    reviewer_id: tx.user_id,
    baseline: db.baseline(item),
    verdict,
    comment,
    at: tx.now,
    round: item.round,
  })

  db.log(tx, code, :reviewed(verdict))
}

pub table refusal_for(standing: Standing) -> Str? {
  :independent   => none
  :wrote_item    => "You helped write this item, so you can't review it."
  :wrote_source  => "You helped write the item that this derives from, so you can't review it."
  :not_qualified => "You aren't qualified to review this item."
  :disabled      => "Your account has been disabled."
}
