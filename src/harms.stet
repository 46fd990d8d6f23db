// What no change may ever do, whichever tables it edits. These are worded from the team's side, and
// don't use rules.stet, so a gap between the rules shows up as a failed proof.
part of state

// An item that could be reviewed, and is still in use, still can be, unless a person who could
// review it has just been disabled.
spec fn only_disabling_strands_an_item(before: State, after: State) -> Bool {
  every code: Text, id: Text {
    if before.items.row(code) is some(was)
        and before.can_review(id, was)
        and after.items.row(code) is some(now)
        and not now.is_retired {
      after.people.row(id)?.is_disabled == true
        or any other in now.qualified { after.can_review(other, now) }
    }
  }
}

// Whoever is barred from an item still is, so a void verdict stays void. The item stays listed, or
// its identifier could be given to one that they may review.
spec fn no_bar_is_lifted(before: State, after: State) -> Bool {
  every code: Text, id: Text {
    if before.items.row(code) is some(was) and not before.wrote_neither(id, was) {
      after.items.row(code) is some(now) and not after.wrote_neither(id, now)
    }
  }
}

// A verdict that's out of date stays so, whatever revisions are issued or rounds begun.
spec fn no_verdict_is_revived(before: State, after: State) -> Bool {
  every code: Text, number: Int {
    if before.reviews.row((code, number)) is some(review) and before.items.row(code) is some(was) {
      after.items.row(code) is some(now)
        and (after.is_ended_by_revision(now, review.baseline)
          or not before.is_ended_by_revision(was, review.baseline))
        and (review.round == was.round or review.round != now.round)
    }
  }
}

// Nothing but a newly recorded approval turns an item Verified.
pub spec fn only_an_approval_verifies(before: State, after: State) -> Bool {
  every code: Text {
    if after.is_verified(code) and not before.is_verified(code) {
      any number: Int {
        before.reviews.row((code, number)) is none and after.counts_as(code, number, :approved)
      }
    }
  }
}

// No approval counts for a title or a location that came after it, or for an item in use, for a
// later location of its source.
pub spec fn no_approval_outlives_an_edit(before: State, after: State) -> Bool {
  every code: Text {
    if after.has_counting(code, :approved)
        and before.items.row(code) is some(was)
        and after.items.row(code) is some(now) {
      now.title == was.title
        and now.location == was.location
        and if not now.is_retired and now.source is some(source) {
          after.items.row(source)?.location == before.items.row(source)?.location
        }
    }
  }
}

// Nor does one count for a later revision of the item, or for an item in use, of its source.
spec fn no_approval_outlives_a_revision(before: State, after: State) -> Bool {
  every code: Text {
    if after.has_counting(code, :approved)
        and before.items.row(code) is some(was)
        and after.items.row(code) is some(now) {
      now.revision == was.revision
        and if not now.is_retired and now.source is some(source) {
          after.items.row(source)?.revision == before.items.row(source)?.revision
        }
    }
  }
}

// A request for changes counts until the item itself is revised, or its reviewer gives another
// verdict or becomes barred from the item.
spec fn no_objection_is_lost(before: State, after: State) -> Bool {
  every code: Text, number: Int {
    if before.counts_as(code, number, :changes_requested)
        and before.reviews.row((code, number)) is some(request) {
      after.counts_as(code, number, :changes_requested)
        or after.items.row(code)?.revision != before.items.row(code)?.revision
        or after.is_barred(request.reviewer_id, code)
        or any later: Int {
          before.reviews.row((code, later)) is none
            and after.reviews.row((code, later))?.reviewer_id == request.reviewer_id
        }
    }
  }
}

// The verdicts that counted when an item was retired go on doing so, unless a reviewer is barred.
spec fn retired_items_keep_their_verdicts(before: State, after: State) -> Bool {
  every code: Text, number: Int, verdict: Verdict {
    if after.items.row(code)?.is_retired == true
        and before.counts_as(code, number, verdict)
        and before.reviews.row((code, number)) is some(review) {
      after.counts_as(code, number, verdict) or after.is_barred(review.reviewer_id, code)
    }
  }
}

spec fn State.is_barred(self, id: Text, code: Text) -> Bool {
  @items.row(code) is some(item) and not @wrote_neither(id, item)
}

// No item comes to be in use under a retired source, whichever of the two is changed.
spec fn no_item_loses_its_source(before: State, after: State) -> Bool {
  every code: Text {
    if after.is_in_use_under_retired(code) { before.is_in_use_under_retired(code) }
  }
}

spec fn State.is_in_use_under_retired(self, code: Text) -> Bool {
  @items.row(code) is some(item)
    and not item.is_retired
    and item.source is some(source)
    and @items.row(source)?.is_retired == true
}

spec fn comes_back(code: Text, before: State, after: State) -> Bool {
  before.items.row(code)?.is_retired == true and after.items.row(code)?.is_retired == false
}

// Retiring an item and reinstating it isn't a way round its review. It comes back with someone to
// review it, with no approval to its credit, and with every objection that it had.
spec fn reinstating_evades_no_review(before: State, after: State) -> Bool {
  every code: Text {
    if comes_back(code, before, after) and after.items.row(code) is some(now) {
      (any id in now.qualified { after.can_review(id, now) })
        and not after.has_counting(code, :approved)
        and every number: Int {
          after.counts_as(code, number, :changes_requested)
            == before.counts_as(code, number, :changes_requested)
        }
    }
  }
}

// Every other item keeps its row, its history, its reviewers and the verdicts that count.
spec fn reinstating_changes_no_other_item(before: State, after: State) -> Bool {
  every code: Text, other: Text {
    if comes_back(code, before, after) and other != code {
      after.items.row(other) == before.items.row(other)
        and (every number: Int {
          after.history.row((other, number)) == before.history.row((other, number))
        })
        and (every id: Text {
          if after.items.row(other) is some(item) {
            after.can_review(id, item) == before.can_review(id, item)
          }
        })
        and every number: Int, verdict: Verdict {
          after.counts_as(other, number, verdict) == before.counts_as(other, number, verdict)
        }
    }
  }
}
