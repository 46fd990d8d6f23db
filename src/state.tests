// These tests break each rule on purpose. The mutations never do, so nothing else would notice if
// one were weakened.
import ./records { UserName }

pub fn empty_state() -> State { State {} }

// Anne wrote REQ, and TEST derives from it. That leaves Bo to review REQ, and Cy to review TEST.
pub fn sample_state() -> State {
  var sample = State {}
  for id in ["ann", "bo", "cy", "di"] { sample.people.insert(id, Person { name: "Someone" }) }
  sample.people.insert("gone", Person { name: "Someone", is_disabled: true })
  sample.people.insert("invited", Person { name: "Someone", has_joined: false })
  sample.people.insert("admin", Person { name: "Admin", is_built_in: true })
  sample.items.insert("REQ", Item {
    kind: :requirement,
    title: "Stall warning",
    qualified: ["ann", "bo"],
    contributors: ["ann"],
  })

  sample.items.insert("TEST", Item {
    kind: :test,
    title: "Stall test",
    source: "REQ",
    qualified: ["ann", "cy"],
  })

  log_as(edit sample, "ann", "REQ")
  sample.add_review("REQ", approval_by("bo", source_revision: none))
  sample
}

// By default, this fits TEST.
fn approval_by(reviewer_id: Str, revision: Int = 1, source_revision: Int? = 1) -> Review {
  baseline = Baseline { revision, source_revision }
  Review { reviewer_id, baseline, verdict: :approved, comment: "", at: Moment.epoch() }
}

// Returns the name of the first rule that the edit breaks, or "" if it's allowed.
fn broken_from(before: State, user_id: Str, role: Role, make_edit: fn(edit State)) -> Text {
  var after = copy before, tx = saved_state.fake_tx(user_id, Moment.epoch(), role.rank())
  make_edit(edit after)
  saved_state.run_rules(before, after, edit tx)
  if tx.broken_rule is some(rule) { "{rule.text()}" } else { "" }
}

fn broken_by_unlogged(user_id: Str, role: Role, make_edit: fn(edit State)) -> Text {
  broken_from(sample_state(), user_id, role, make_edit)
}

// The same, for an edit that's put in each item's history.
fn broken_by(user_id: Str, role: Role, make_edit: fn(edit State)) -> Text {
  broken_by_unlogged(user_id, role, db => {
    make_edit(edit db)
    for code in ["REQ", "TEST", "NEW"] { log_as(edit db, user_id, code) }
  })
}

fn log_as(edit db: State, user_id: Str, code: Str) {
  db.log(saved_state.fake_tx(user_id, Moment.epoch()), code, :signed_on)
}

fn broken_by_item_edit(user_id: Str, role: Role, code: Str, make_edit: fn(edit Item)) -> Text {
  broken_by(user_id, role, db => { _ = db.items.update(code, item => make_edit(edit item)) })
}

fn broken_by_person_edit(user_id: Str, role: Role, id: Str, make_edit: fn(edit Person)) -> Text {
  broken_by(user_id, role, db => { _ = db.people.update(id, person => make_edit(edit person)) })
}

test "only a lead changes someone else's record" {
  expect broken_by("invited", :engineer, db => db.set_joined("invited")) == ""
  expect broken_by("lea", :lead, db => db.set_joined("invited")) == ""
  expect broken_by("bo", :engineer, db => db.set_joined("invited"))
    == "only a lead changes someone else's record"
}

test "someone who has joined stays on record, under the same name" {
  rule = "someone who has joined stays on record, under the same name"
  expect broken_by("lea", :lead, db => db.people.remove("invited")) == ""
  expect broken_by_person_edit("lea", :lead, "invited", person => { person.name = "Other" }) == ""

  (caller, id) = (each("lea", "bo"), each("bo", "gone"))
  expect broken_by(caller, :admin, db => db.people.remove(id)) == rule
  expect broken_by_person_edit(caller, :admin, id, person => { person.has_joined = false }) == rule
  expect broken_by_person_edit(caller, :admin, id, person => { person.name = "Other" }) == rule
  expect broken_by_person_edit(caller, :admin, "admin", person => { person.is_built_in = false })
    == rule
}

test "nobody is given a name that someone has" {
  rule = "nobody is given a name that someone has"
  expect broken_by("lea", :lead, db => db.add_person("new", Person { name: "Other" })) == ""
  expect broken_by("lea", :lead, db => db.add_person("new", Person { name: "SOMEONE" })) == rule
  expect broken_by_person_edit("lea", :lead, "invited", person => { person.name = "someone" })
    == rule
}

// The ways in which a keyboard or a paste changes a name without changing how it reads.
table Slip           | plain: Str | typed: Str {
  two_spaces         | " "        | "  "
  tab                | " "        | "\t"
  no_break_space     | " "        | "\u{a0}"
  narrow_space       | " "        | "\u{202f}"
  no_break_hyphen    | "-"        | "\u{2011}"
  dash               | "-"        | "–"
  curly_apostrophe   | "'"        | "’"
  soft_hyphen        | "ff"       | "f\u{ad}f"
  zero_width_space   | "an"       | "a\u{200b}n"
  direction_mark     | "Jean"     | "\u{200e}Jean"
  variation_selector | "d"        | "d\u{fe0f}"
  ligature           | "ff"       | "\u{fb00}"
  separate_accent    | "é"        | "e\u{301}"
  capital            | "é"        | "É"
}

fn is_taken_beside(name: UserName, other: Str) -> Bool {
  var db = State {}
  db.add_person("first", Person { name })
  db.is_name_taken(other)
}

test "a name is taken however it's typed" (slips: List<Slip>) {
  name: UserName = "Jean-Noé d'Auffray"
  var typed: Text = name
  for slip in slips.first_items(5) { typed = typed.replace(slip.plain, slip.typed) }
  expect is_taken_beside(name, typed)
  expect is_taken_beside(UserName.of(typed) else never, name)
}

test "a name that reads differently is free" {
  other =
    each("Anne Leroy", "Anne Le Roi", "Anne M. Le Roy", "Anne Le Roy 2", "Anné Le Roy", "Anne")
  expect not is_taken_beside("Anne Le Roy", other)
}

test "only a lead disables or enables someone" {
  rule = "only a lead disables or enables someone"
  expect broken_by("lea", :lead, db => db.set_disabled("bo", true)) == ""
  expect broken_by("lea", :lead, db => db.set_disabled("gone", false)) == ""
  expect broken_by("bo", :engineer, db => db.set_disabled("bo", true)) == rule
  expect broken_by("gone", :engineer, db => db.set_disabled("gone", false)) == rule
}

fn invitee_of(invited_by: Text?) -> Person { Person { name: "New", has_joined: false, invited_by } }

test "an invitation names whoever sent it" {
  expect broken_by("lea", :lead, db => db.add_person("new", invitee_of("lea"))) == ""
  expect broken_by("lea", :lead, db => db.set_disabled("invited", true)) == ""
  expect broken_by("lea", :lead, db => db.add_person("new", invitee_of(each(none, "bo"))))
    == "an invitation names whoever sent it"
}

test "disabling someone leaves none of their invitations waiting" {
  var before = sample_state()
  before.add_person("new", invitee_of("bo"))
  expect broken_from(before, "lea", :admin, db => db.set_disabled("bo", true))
    == "disabling someone leaves none of their invitations waiting"

  // The invitation of "invited" is from an earlier release, and stays.
  expect broken_from(before, "lea", :admin, db => {
    db.set_disabled("bo", true)
    if each(true, false) { db.remove_invitee("new") } else { db.set_joined("new") }
  }) == ""
}

test "only a lead changes what's listed" {
  rule = "only a lead changes what's listed"
  expect broken_by_item_edit("lea", :lead, "REQ", item => { item.title = "Other" }) == ""
  expect broken_by_item_edit("ann", :engineer, "REQ", item => { item.title = "Other" }) == rule
  expect broken_by_item_edit("ann", :engineer, "REQ", item => { item.location = "Other" }) == rule
  expect broken_by("ann", :engineer, db => db.items.remove("TEST")) == rule
  expect broken_by("ann", :engineer, db => db.items.put("NEW", db.items.get("TEST") else never))
    == rule
}

test "an item's kind and source never change" {
  rule = "an item's kind and source never change"
  expect broken_by_item_edit("lea", :admin, "TEST", item => { item.source = none }) == rule
  expect broken_by_item_edit("lea", :admin, "REQ", item => { item.kind = :test }) == rule
}

fn derived_from(source: Str) -> Item {
  Item { kind: :test, title: "New", source, qualified: ["di"] }
}

fn retire(edit db: State, code: Str) {
  _ = db.items.update(code, item => { item.is_retired = true })
}

test "a new item derives only from another that's in use" {
  rule = "a new item derives only from another that's in use"
  expect broken_by("lea", :lead, db => db.put_item("NEW", derived_from("TEST"))) == ""
  expect broken_by("lea", :lead, db => db.put_item("NEW", derived_from(each("NONE", "NEW"))))
    == rule
  expect broken_by("lea", :lead, db => {
    db.put_item("NEW", derived_from("OTHER"))
    db.put_item("OTHER", derived_from("NEW"))
  }) == rule

  expect broken_by("lea", :lead, db => {
    retire(edit db, "TEST")
    db.put_item("NEW", derived_from("TEST"))
  }) == rule
}

// Each pair is an item and its source.
fn broken_by_listing(in_order: [(Str, Str)]) -> Text {
  broken_by_unlogged("lea", :lead, db => {
    for (code, source) in in_order {
      log_as(edit db, "lea", code)
      db.put_item(code, derived_from(source))
    }
  })
}

test "one change may list an item and then another that derives from it, but never a circle" {
  rule = "a new item derives only from another that's in use"
  expect broken_by_listing([("C", "TEST"), ("B", "C"), ("A", "B")]) == ""
  expect broken_by_listing([("B", "C"), ("C", "TEST")]) == rule
  expect broken_by_listing([("A", "B"), ("B", "C"), ("C", "A")]) == rule
  expect broken_by_listing([("A", "B"), ("B", "A"), ("A", "B")]) == rule
  expect broken_by_listing([("A", "A"), ("A", "A")]) == rule
}

test "an item is retired only after those derived from it" {
  expect broken_by("lea", :lead, db => retire(edit db, "TEST")) == ""
  expect broken_by("lea", :lead, db => {
    for code in ["TEST", "REQ"] { retire(edit db, code) }
  }) == ""

  expect broken_by("lea", :lead, db => retire(edit db, "REQ"))
    == "an item is retired only after those derived from it"
}

fn with_retired(codes: [Str]) -> State {
  var db = sample_state()
  for code in codes { retire(edit db, code) }
  db
}

// `make_edit` is what else happens to the item.
fn broken_by_reinstating(before: State, role: Role, code: Str, make_edit: fn(edit Item)) -> Text {
  broken_from(before, "di", role, db => {
    log_as(edit db, "di", code)
    _ = db.items.update(code, item => {
      item.is_retired = false
      make_edit(edit item)
    })
  })
}

test "only a lead or an admin reinstates an item" {
  before = with_retired(["TEST"])
  expect broken_by_reinstating(before, each(:lead, :admin), "TEST", _ => {}) == ""
  expect broken_by_reinstating(before, :engineer, "TEST", _ => {})
    == "only a lead changes what's listed"
}

test "an item is reinstated only after its source" {
  before = with_retired(["TEST", "REQ"])
  expect broken_by_reinstating(before, :lead, "REQ", _ => {}) == ""
  expect broken_by_reinstating(before, :lead, "TEST", _ => {})
    == "an item is reinstated only after its source"
}

test "an item isn't reinstated with nobody to review it" {
  var before = with_retired(["TEST"])
  if each(true, false) {
    before.set_disabled("cy", true)
  } else {
    _ = before.add_contributor("cy", "REQ")
  }

  expect broken_by_reinstating(before, :lead, "TEST", _ => {})
    == "an item keeps an independent reviewer"
}

test "an item is reinstated as it was, but for a new round and who is qualified" {
  rule = "a retired item changes only by being reinstated"
  before = with_retired(["TEST"])
  expect broken_by_reinstating(before, :lead, "TEST", item => { item.round = 1 }) == ""
  expect broken_by_reinstating(before, :lead, "TEST", item => { item.round = -1 })
    == "approvals go out of date only by signing on, an edit, a revision or reinstating"
  expect broken_by_reinstating(before, :lead, "TEST", item => { item.title = "Other" }) == rule
  expect broken_by_reinstating(before, :lead, "TEST", item => item.qualified.push("bo")) == ""
  expect broken_by_reinstating(before, :lead, "TEST", item => item.qualified.push("gone"))
    == "only someone who can sign in is newly qualified"
  expect broken_by_reinstating(before, :lead, "TEST", item => { item.qualified = ["ann"] })
    == "an item keeps an independent reviewer"
  expect broken_by_reinstating(before, :lead, "TEST", item => {
    item.qualified.push("bo")
    item.is_retired = true
  }) == rule
}

test "only someone who can sign in is newly qualified" {
  expect broken_by_item_edit("lea", :lead, "TEST", item => item.qualified.push("di")) == ""
  id: Text = each("gone", "invited", "stranger")
  expect broken_by_item_edit("lea", :lead, "TEST", item => item.qualified.push(id))
    == "only someone who can sign in is newly qualified"
}

test "a built-in account isn't newly qualified, and doesn't sign on" {
  rule = "a built-in account isn't newly qualified, and doesn't sign on"
  expect broken_by_item_edit("lea", :lead, "TEST", item => item.qualified.push("admin")) == rule
  expect broken_by_item_edit("admin", :admin, "TEST", item => item.contributors.push("admin"))
    == rule
  expect broken_by("lea", :lead, db => db.put_item("NEW", Item {
    ..derived_from("REQ"),
    qualified: ["admin"],
  })) == rule
}

test "what an earlier release let a built-in account do stays" {
  var before = sample_state()
  before.put_item("NEW", Item { ..derived_from("REQ"), qualified: ["admin"] })
  before.put_item("OLD", Item { ..derived_from("REQ"), contributors: ["admin"] })
  before.add_review("NEW", approval_by("admin"))
  expect before.counted("NEW", :approved) == ["admin"]
  expect before.independent_for(before.items.get("NEW") else never) == ["admin"]

  var after = copy before
  for code in ["NEW", "OLD"] {
    _ = after.items.update(code, item => item.qualified.push("cy"))
  }

  expect built_in_takes_no_part(before, after)
}

test "an item keeps an independent reviewer" {
  rule = "an item keeps an independent reviewer"
  expect broken_by_item_edit("lea", :lead, "TEST", item => { item.qualified = ["bo"] }) == ""
  expect broken_by_item_edit("lea", :lead, "TEST", item => { item.qualified = [] }) == rule
  expect broken_by_item_edit("lea", :lead, "TEST", item => { item.qualified = ["gone"] }) == rule
  expect broken_by_item_edit("lea", :lead, "TEST", item => { item.qualified = ["ann"] }) == rule

  expect broken_by("lea", :lead, db => db.items.put("NEW", Item {
    kind: :test,
    title: "New",
    qualified: [],
  })) == rule
}

test "the last reviewer can't sign on to an item, or to its source" {
  expect broken_by_item_edit("di", :engineer, "REQ", item => item.contributors.push("di")) == ""
  expect broken_by_item_edit("cy", :engineer, "TEST", item => item.contributors.push("cy"))
    == "an item keeps an independent reviewer"
  expect broken_by_item_edit("cy", :engineer, "REQ", item => item.contributors.push("cy"))
    == "signing on leaves each derived item a reviewer"
}

test "signing on is permanent" {
  rule = "signing on is permanent"
  expect broken_by_item_edit(each("ann", "lea"), :admin, "REQ", item => item.contributors.clear())
    == rule
  expect broken_by("lea", :admin, db => db.items.remove("REQ")) == rule
}

test "nobody signs on in someone else's name" {
  expect broken_by_item_edit("lea", :admin, "REQ", item => item.contributors.push("di"))
    == "nobody signs on in someone else's name"
}

test "a verdict is an independent reviewer's own, and never changes" {
  rule = "a verdict is an independent reviewer's own, and never changes"
  expect broken_by("cy", :engineer, db => db.add_review("TEST", approval_by("cy"))) == ""
  expect broken_by("cy", :admin, db => db.add_review("TEST", approval_by("bo"))) == rule
  expect broken_by(
    "ann",
    :admin,
    db => db.add_review(each("REQ", "TEST", "NONE"), approval_by("ann")),
  ) == rule
  expect broken_by("di", :admin, db => db.add_review("TEST", approval_by("di"))) == rule
  expect broken_by("bo", :admin, db => db.reviews.remove(("REQ", 0))) == rule
  reworded = Review { ..approval_by("bo", source_revision: none), comment: "Reworded" }
  expect broken_by("bo", :admin, db => db.reviews.put(("REQ", 0), reworded)) == rule
}

fn broken_by_verdict(review: Review, number: Int = 0) -> Text {
  broken_by("cy", :engineer, db => db.reviews.insert(("TEST", number), review))
}

test "a verdict is about the current revisions" {
  rule = "a verdict is about the current revisions"
  expect broken_by_verdict(approval_by("cy")) == ""
  expect broken_by_verdict(approval_by("cy", revision: each(0, 2))) == rule
  source_revision: Int? = each(none, 0, 2)
  expect broken_by_verdict(approval_by("cy", source_revision: source_revision)) == rule
}

test "a verdict is in the current round" {
  expect broken_by_verdict(Review { ..approval_by("cy"), round: each(-1, 1) })
    == "a verdict is about the current revisions"
}

test "approvals go out of date only by signing on, an edit, a revision or reinstating" {
  rule = "approvals go out of date only by signing on, an edit, a revision or reinstating"
  code = each("REQ", "TEST")
  for round in [-1, 1] {
    expect broken_by("di", :engineer, db => {
      _ = db.add_contributor("di", "REQ")
      _ = db.items.update(code, item => { item.round = round })
    }) == if round > 0 { "" } else { rule }
  }

  expect broken_by_item_edit(each("ann", "di"), :engineer, code, item => { item.round = 1 }) == rule
  expect broken_by_item_edit("lea", :lead, code, item => { item.round = 1 }) == rule
  is_moved = each(true, false)
  expect broken_by("lea", :lead, db => {
    _ = db.items.update("REQ", item => if is_moved {
      item.location = "New"
    } else {
      item.title = "New"
    })

    _ = db.items.update(code, item => { item.round = 1 })
  }) == if is_moved or code == "REQ" { "" } else { rule }
}

test "a revision may begin a new round only for what derives from it" {
  code = each("REQ", "TEST")
  rule = broken_by("ann", :engineer, db => {
    _ = db.items.update("REQ", item => { item.revision = 2 })
    _ = db.items.update(code, item => { item.round = 1 })
  })

  expect if code == "TEST" { rule == "" } else { rule.starts_with("approvals go out of date only") }
}

test "a request for changes says what to change" {
  objection = Review { ..approval_by("cy"), verdict: :changes_requested }
  expect broken_by_verdict(Review { ..objection, comment: "Give the tolerance." }) == ""
  expect broken_by_verdict(Review { ..objection, comment: " " })
    == "a request for changes says what to change"
}

test "no verdict is backdated" {
  rule = "no verdict is backdated"
  expect broken_by_verdict(Review { ..approval_by("cy"), at: Moment.epoch() - 1h }) == rule
  expect broken_by_verdict(approval_by("cy"), number: each(-1, 1)) == rule
}

fn broken_by_event(number: Int, event: Event) -> Text {
  broken_by_unlogged("ann", :engineer, db => db.history.insert(("TEST", number), event))
}

test "no entry is backdated" {
  rule = "no entry is backdated"
  next = Event { number: 1, at: Moment.epoch(), actor_id: "ann", code: "TEST", action: :signed_on }
  expect broken_by_event(1, next) == ""
  expect broken_by_event(1, Event { ..next, at: next.at - 1h }) == rule
  expect broken_by_event(1, Event { ..next, code: "REQ" }) == rule
  number = each(0, 2)
  expect broken_by_event(1, Event { ..next, number }) == rule
  expect broken_by_event(number, Event { ..next, number }) == rule
}

test "the history only gains the caller's own entries" {
  rule = "the history only gains the caller's own entries"
  expect broken_by("ann", :admin, db => log_as(edit db, "bo", "REQ")) == rule
  expect broken_by_unlogged("ann", :admin, db => db.history.remove(("REQ", 0))) == rule
  expect broken_by("ann", :admin, db => {
    _ = db.history.update(("REQ", 0), event => { event.at += 1h })
  }) == rule
}

test "every change to an item is in the history" {
  rule = "every change to an item is in the history"
  expect broken_by_unlogged("di", :engineer, db => { _ = db.add_contributor("di", "REQ") }) == rule
  expect broken_by_unlogged("cy", :engineer, db => db.add_review("TEST", approval_by("cy"))) == rule
}

test "only a contributor issues a new revision" {
  rule = "only a contributor issues a new revision"
  expect broken_by_item_edit("ann", :engineer, "REQ", item => { item.revision = 2 }) == ""
  expect broken_by_item_edit("ann", :engineer, "REQ", item => { item.revision = 0 }) == rule
  expect broken_by_item_edit("lea", :admin, "REQ", item => { item.revision = 2 }) == rule
}

test "a used item isn't removed, and a retired one is only reinstated" {
  var before = sample_state()
  unused = before.items.get("TEST") else never
  use = each("none", "verdict", "derived item", "retirement")
  if use == "verdict" { before.add_review("TEST", approval_by("cy")) }
  if use == "derived item" { before.put_item("NEW", Item { ..unused, source: "TEST" }) }
  if use == "retirement" { before.put_item("TEST", Item { ..unused, is_retired: true }) }

  var after = copy before
  after.put_item("TEST", Item { ..unused, title: "Other" })
  expect retired_items_are_only_reinstated(before, after) == (use != "retirement")
  expect used_items_stay(before, after)
  after.remove_item("TEST")
  expect used_items_stay(before, after) == (use == "none")
  expect retired_items_are_only_reinstated(before, after)
}

test "a change that removes a reviewed item is refused" {
  var before = sample_state()
  before.put_item("NEW", derived_from("TEST"))
  before.add_review("NEW", approval_by("di"))
  expect broken_from(before, "lea", :admin, db => db.remove_item("NEW"))
    == "a used item isn't removed"
}

test "an item isn't removed once anyone has signed on to its source" {
  expect broken_by("lea", :admin, db => db.remove_item("TEST"))
    == "an item isn't removed once anyone has signed on to its source"
}

// ## Rows that another release saved

fn is_valid_with(make_edit: fn(edit State)) -> Bool {
  var db = sample_state()
  make_edit(edit db)
  db.has_valid_rows()
}

test "an item isn't valid with a missing source, or with someone qualified twice" {
  expect is_valid_with(db => db.put_item("NEW", derived_from("TEST")))
  expect not is_valid_with(db => db.put_item("NEW", derived_from(each("NONE", "NEW"))))
  twice = Item { ..derived_from("TEST"), qualified: ["di", "bo", "di"] }
  expect not is_valid_with(db => db.put_item("NEW", twice))
}

test "an item isn't valid if its sweeping revision is still to come" {
  expect not is_valid_with(db => db.put_item("NEW", Item {
    ..derived_from("TEST"),
    sweeping_revision: 2,
  }))
}

test "a verdict isn't valid unless its item and its revisions exist" {
  expect is_valid_with(db => db.add_review("TEST", approval_by("cy")))
  expect not is_valid_with(db => db.add_review("NONE", approval_by("cy")))
  expect not is_valid_with(db => db.add_review("TEST", approval_by("cy", revision: 2)))
  expect not is_valid_with(db => db.add_review("TEST", approval_by("cy", source_revision: 2)))
  expect not is_valid_with(db => db.add_review("TEST", Review { ..approval_by("cy"), round: 1 }))
}

test "a start, which is a change from an empty register, refuses rows that aren't valid" {
  before = State {}
  var after = copy before, tx = saved_state.fake_tx("lea", Moment.epoch(), Role.lead.rank())
  after.add_person("bo", Person { name: "Bo" })
  after.put_item("REQ", Item { kind: :requirement, title: "Stall", qualified: ["bo", "bo"] })
  log_as(edit after, "lea", "REQ")
  saved_state.run_rules(before, after, edit tx)
  expect tx.broken_rule is some(rule) and "{rule.text()}" == "the saved rows are valid"
}
