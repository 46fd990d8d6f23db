// A contributor issues a revision when they've changed an item, which sends it back for review.
// The items derived from it lose their approvals too, but it answers no request for changes on
// them.
import calls { Seen }
import server/backend { Tx, User }
import ./records { Comment }
import ./reviews { Subject }
import ./state { State }

export mutation issue(user: User, edit db: State, edit tx: Tx, seen: Seen<Subject>, note: Comment) {
  code = seen.value.code
  var item = db.item_in_use(user, code)
  if not item.contributors.has(tx.user_id) {
    fail calls.forbidden("Sign on to this item before you revise it.")
  }

  seen.check_unchanged(reviews.subject(db, user, code))
  if note.is_blank() { fail calls.invalid("Say what has changed.", field: "note") }
  outdated = db.outdated_by_revision(user, code)
  item.revision += 1
  db.log(tx, code, :revised(item.revision, note))
  db.put_item(code, item)
  db.outdate_approvals(tx, outdated, :source_revised(code), :by_hand)
}
