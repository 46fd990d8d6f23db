import test_tabs { css }
import server/backend
import server/saved_state
import server/scenarios { kill, start }
import ./crew { Actor, crew, with_derived_test }
import ./main { play }
import ./records { Baseline, Item, Review, Verdict, upgraded }
import ./state { empty_state }

with scenarios

test "a revision sends an item back for review, with those derived directly from it"
    with test_tabs {
  play(() => {
    (lea, anne, bruno, _) = crew()
    codes: List<Text> = ["SYS-1", "HLR-1", "LLR-1", "TC-1"]
    for i, code in codes {
      lea.list(code, [bruno], source: codes.get(i - 1))
      bruno.approve(code)
    }

    expect anne.revise("HLR-1") fails e
      and e.message == "Sign on to this item before you revise it."
    anne.sign_on("HLR-1")
    tab = anne.open("/items/HLR-1")
    tab.click("Issue a revision")
    tab.type("What has changed", "The threshold is now 14°.")
    tab.click("Issue it")
    expect tab.is_visible("Revision 2") and tab.is_visible("Revision 2: The threshold is now 14°.")
    expect tab.has_text(
      css(".review .why"),
      "Out of date, since this item or its source has been revised.",
    )
    expect codes.map(code => lea.summary(code).status)
      == [:verified, :awaiting_review, :awaiting_review, :verified]

    bruno.approve("LLR-1")
    expect lea.summary("LLR-1").status is :verified

    bruno.object("HLR-1")
    tab.reload()
    expect tab.texts(css(".review .end")).map(text => Text(text.first_bytes(6)))
      == ["Rev. 2", "Rev. 1"]
    expect tab.texts(css(".node .status")) == ["Verified", "Changes requested", "Verified"]
  })
}

test "a verdict isn't recorded on a revision that its reviewer hasn't seen" {
  play(() => {
    (lea, anne, bruno, _) = crew()
    lea.list("HLR-1", [bruno])
    lea.list("TC-1", [bruno], source: "HLR-1")
    stale = bruno.reviewing("TC-1", :approved)
    revised = each("HLR-1", "TC-1")
    anne.sign_on(revised)
    anne.revise(revised)
    expect bruno.client.send(stale) fails e and e.code == "changed_elsewhere"
    expect lea.summary("TC-1").status is :awaiting_review
  })
}

test "only its own revision answers a leaver's request for changes, even on a supplier's item" {
  play(() => {
    (lea, anne, bruno, chloe) = with_derived_test()
    lea.list("SUP-1", [anne, bruno, chloe])
    bruno.object("SUP-1")
    lea.disable(bruno)
    lea.describe("SUP-1", location: "Delivery 2")
    chloe.approve("SUP-1")
    expect lea.summary("SUP-1").status is :changes_requested
    anne.sign_on("SUP-1")
    expect lea.summary("SUP-1").status is :changes_requested
    anne.revise("SUP-1")
    expect lea.summary("SUP-1").status is :awaiting_review
    chloe.approve("SUP-1")
    expect lea.summary("SUP-1").status is :verified
  })
}

// ## Revising a source

// Newest first.
fn verdicts(lead: Actor) -> List<Text> {
  lead.file("TC-1").reviews.map(it => Text("{it.reviewer}: {it.verdict.label}, {it.force.label}"))
}

test "a source's revision outdates the approvals on an item, and answers no request for changes"
    with test_tabs {
  is_revised = each(false, true)
  play(() => {
    (lea, anne, bruno, chloe) = with_derived_test()
    bruno.approve("TC-1")
    chloe.object("TC-1", "No onset is given.")
    anne.revise("SYS-1")
    expect verdicts(lea) == ["Chloé: Changes requested, Counts", "Bruno: Approved, Out of date"]
    tab = lea.open("/items/TC-1")
    expect tab.texts(css("hgroup .status")) == ["Changes requested"]
    expect tab.texts(css(".review:not(.lapsed) .comment")) == ["No onset is given."]
    expect tab.texts(css(".timeline p"))[0] == "Anne outdated the approvals on TC-1"
    expect tab.texts(css(".timeline small"))[0] == "Its source, SYS-1, was revised."

    bruno.approve("TC-1")
    expect lea.summary("TC-1").status is :changes_requested
    kill()
    start([])
    expect lea.summary("TC-1").status is :changes_requested

    if is_revised {
      bruno.sign_on("TC-1")
      bruno.revise("TC-1")
    } else {
      chloe.approve("TC-1")
    }

    expect lea.summary("TC-1").status == if is_revised { :awaiting_review } else { :verified }
  })
}

test "a source's revision leaves a retired item's verdicts as they were" {
  is_approved = each(true, false)
  play(() => {
    (lea, anne, bruno, _) = with_derived_test()
    if is_approved { bruno.approve("TC-1") } else { bruno.object("TC-1") }
    lea.retire("TC-1")
    history = lea.file("TC-1").history
    anne.revise("SYS-1")
    expect lea.status_and_approvers("TC-1")
      == if is_approved { "Retired;Bruno" } else { "Retired;" }
    expect lea.file("TC-1").history == history

    lea.reinstate("TC-1")
    status = if is_approved { "Awaiting review" } else { "Changes requested" }
    expect lea.status_and_approvers("TC-1") == "{status};"
  })
}

test "a source's revision changes the note under an approval that was already out of date"
    with test_tabs {
  play(() => {
    (lea, anne, bruno, _) = with_derived_test()
    bruno.approve("TC-1")
    lea.describe("TC-1", title: "Spin")
    (tab, history) = (lea.open("/items/TC-1"), lea.file("TC-1").history)
    expect tab.texts(css(".review .why")) == ["Out of date. The history below says why."]

    anne.revise("SYS-1")
    tab.reload()
    expect lea.file("TC-1").history == history
    expect tab.texts(css(".review .why"))
      == ["Out of date, since this item or its source has been revised."]
  })
}

fn verdict_by(reviewer_id: Str, verdict: Verdict, source_revision: Int) -> Review {
  baseline = Baseline { revision: 1, source_revision }
  Review { reviewer_id, baseline, verdict, comment: "Why", at: Moment.epoch() }
}

test "a verdict that an earlier release's revision put out of date stays so, and no other is" {
  var db = empty_state(), tx = saved_state.fake_tx("anne", Moment.epoch())
  (anne, usual) = (backend.fake_user("anne"), Item { kind: :test, title: "Stall", qualified: [] })
  db.put_item("SYS-1", upgraded(Item { ..usual, contributors: ["anne"], revision: 2 }))
  db.put_item("TC-1", upgraded(Item { ..usual, source: "SYS-1" }))
  latest = each(Verdict.all)
  db.add_review("TC-1", verdict_by("chloe", :changes_requested, 1))
  db.add_review("TC-1", verdict_by("denis", :approved, 1))
  db.add_review("TC-1", verdict_by("bruno", latest, 2))

  for is_revised in [false, true] {
    if is_revised {
      issue(anne, edit db, edit tx, Seen.of(reviews.subject(db, anne, "SYS-1")), "Again")
    }

    expect reviews.newest_first(db, anne, "TC-1")[1..].all(it => it.force is :out_of_date)
    expect db.status(db.item(anne, "TC-1"), db.reviews_of(anne, "TC-1")) == match latest {
      :changes_requested => :changes_requested
      :approved => if is_revised { :awaiting_review } else { :verified }
    }
  }
}
