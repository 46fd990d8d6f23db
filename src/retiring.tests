import test_tabs { becomes_true, css, wait }
import server/scenarios { kill, start }
import ./crew { Actor, built_in_admin, crew, pick, race }
import ./desk
import ./main { play }
import ./matrix
import ./people

with scenarios

const why_it_stays = "TC-2 can't be removed, since someone has signed on to its source, which bars them from it for good. You can retire it instead."

test "an item that was listed by mistake is removed, and can be listed again" with test_tabs {
  play(() => {
    (lea, anne, _, _) = crew()
    lea.list("HLR-1", [anne])
    expect anne.remove("HLR-1") fails e and e.kind is :forbidden
    tab = lea.open("/items/HLR-1")
    for button in ["Manage", "Remove", "Remove it"] { tab.click(button) }
    expect tab.address() == "/"
    lea.list("HLR-1", [anne])
    expect lea.file("HLR-1").history.map(entry => entry.verb) == ["listed", "removed", "listed"]
  })
}

test "an item isn't removed once it has a contributor, a verdict or a derived item" {
  play(() => {
    (lea, anne, bruno, _) = crew()
    lea.list("HLR-1", [anne])
    match each(1, 2, 3) {
      1 => bruno.sign_on("HLR-1")
      2 => anne.approve("HLR-1")
      else => lea.list("TC-1", [anne], source: "HLR-1")
    }

    expect lea.remove("HLR-1") fails e and e.message.contains("a record that must be kept")
  })
}

test "an item isn't removed once anyone has signed on to its source, but can be retired" {
  play(() => {
    (lea, anne, bruno, _) = crew()
    lea.list("HLR-2", [anne, bruno])
    lea.list("TC-2", [anne, bruno], source: "HLR-2")
    lea.remove("TC-2")
    lea.list("TC-2", [anne, bruno], source: "HLR-2")
    anne.sign_on("HLR-2")
    expect lea.remove("TC-2") fails e and e.message == why_it_stays
    lea.retire("TC-2")
    expect lea.summary("TC-2").status is :retired
  })
}

test "the lead is told why, even in a dialog that was opened before the sign-on" with test_tabs {
  play(() => {
    (lea, anne, bruno, _) = crew()
    lea.list("HLR-2", [anne, bruno])
    lea.list("TC-2", [anne, bruno], source: "HLR-2")
    tab = lea.open("/items/TC-2")
    for button in ["Manage", "Remove"] { tab.click(button) }
    anne.sign_on("HLR-2")
    wait(5s)
    tab.click("Remove it")
    expect tab.screen().contains(why_it_stays)

    tab.click("Manage")
    if each(true, false) {
      tab.click("Retire")
    } else {
      tab.click("Remove")
      expect tab.has_text(css("dialog"), why_it_stays)
      tab.click("Retire it instead")
    }

    tab.click("Retire it")
    expect lea.summary("TC-2").status is :retired
  })
}

test "a retired item takes no more changes, and stops holding its last reviewer" with test_tabs {
  play(() => {
    (lea, anne, bruno, chloe) = crew()
    lea.list("HLR-1", [anne])
    lea.list("TC-1", [bruno], source: "HLR-1")
    chloe.sign_on("TC-1")
    expect lea.retire("HLR-1") fails e and e.message.ends_with("derives from it: TC-1.")
    expect bruno.retire("TC-1") fails e and e.kind is :forbidden

    tab = lea.open("/items/TC-1")
    for button in ["Manage", "Retire", "Retire it"] { tab.click(button) }
    expect tab.texts(css("hgroup .status")) == ["Retired"] and tab.count(css(".alert")) == 0
    expect not tab.is_visible("Manage") and not tab.is_visible("Sign on to contribute")

    refusal = "TC-1 has been retired."
    expect anne.sign_on("TC-1") fails e and e.message == refusal
    expect bruno.approve("TC-1") fails e and e.message == refusal
    expect chloe.revise("TC-1") fails e and e.message == refusal
    expect lea.qualify("TC-1", [anne]) fails e and e.message == refusal
    expect lea.list("TC-2", [anne], source: "TC-1") fails e and e.message == refusal
    bruno.sign_on("HLR-1")
  })
}

// ## Reinstating

// TC-1 derives from HLR-1, and that from SYS-1. Only SYS-1 is still in use, and it's verified.
fn with_two_retired() -> (Actor, Actor, Actor, Actor) {
  (lea, anne, bruno, chloe) = crew()
  lea.list("SYS-1", [anne, bruno, chloe])
  lea.list("HLR-1", [anne, bruno, chloe], source: "SYS-1", location: "SRD 4.2")
  lea.list("TC-1", [anne, bruno, chloe], source: "HLR-1")
  anne.sign_on("HLR-1")
  anne.revise("HLR-1")
  bruno.approve("SYS-1")
  for code in ["TC-1", "HLR-1"] { lea.retire(code) }
  (lea, anne, bruno, chloe)
}

test "a reinstated item is back as it was, and no other changes, even after a restart"
    with test_tabs {
  play(() => {
    (lea, _, bruno, chloe) = with_two_retired()
    before = lea.entries()
    wait(1h)
    asked_at = Clock.now()
    lea.reinstate("HLR-1")
    if each(false, true) {
      kill()
      start([])
    }

    file = lea.file("HLR-1")
    expect file.subject.baseline.revision == 2 and file.details.location == "SRD 4.2"
    expect file.summary.contributors == ["Anne"] and file.summary.independent == ["Bruno", "Chloé"]
    expect lea.statuses() == ["HLR-1 Awaiting review", "SYS-1 Verified", "TC-1 Retired"]
    expect lea.client.send(Server.matrix.get()).rows.map(row => row.code) == ["HLR-1", "SYS-1"]
    for reviewer in [bruno, chloe] {
      expect reviewer.client.send(Server.desk.mine()).to_review.map(it => it.code) == ["HLR-1"]
    }

    expect lea.open("/").texts(css(".stats dd"))[0] == "1 of 2"
    expect lea.entries() == [Text("Léa reinstated HLR-1")] + before
    expect file.history[..2].map(entry => entry.verb) == ["reinstated", "retired"]
    expect asked_at <= file.history[0].at < asked_at + 1m
  })
}

test "an item's source has to be reinstated first" {
  play(() => {
    (lea, _, _, chloe) = with_two_retired()
    before = lea.entries()
    expect lea.reinstate("TC-1") fails e
      and e.message == "Reinstate HLR-1 first, since TC-1 derives from it."
    expect lea.entries() == before and lea.summary("TC-1").status is :retired

    for code in ["HLR-1", "TC-1"] { lea.reinstate(code) }
    expect lea.summary("TC-1").independent == ["Bruno", "Chloé"]
    chloe.approve("TC-1")
    expect lea.summary("TC-1").status is :verified
  })
}

test "an admin can reinstate an item, an engineer can't, and nobody can if it's in use" {
  play(() => {
    (lea, anne, _, _) = with_two_retired()
    (before, late) = (lea.entries(), lea.reinstating("HLR-1"))
    expect anne.reinstate("HLR-1") fails e and e.kind is :forbidden
    built_in_admin().reinstate("HLR-1")
    expect lea.client.send(late) fails e and e.message == "HLR-1 is already in use."
    expect lea.entries() == [Text("Admin reinstated HLR-1")] + before
  })
}

test "an item isn't reinstated if it has changed since the lead saw it" {
  play(() => {
    (lea, _, _, _) = with_two_retired()
    (admin, late) = (built_in_admin(), lea.reinstating("HLR-1"))
    admin.reinstate("HLR-1")
    admin.describe("HLR-1", title: "Spin")
    admin.retire("HLR-1")
    expect lea.client.send(late) fails e and e.code == "changed_elsewhere"
    expect lea.summary("HLR-1").status is :retired
  })
}

test "a request for changes still needs its answer, however often the item is reinstated" {
  play(() => {
    (lea, anne, bruno, chloe) = with_two_retired()
    lea.reinstate("HLR-1")
    bruno.object("HLR-1", "No tolerance is given")
    lea.retire("HLR-1")
    lea.reinstate("HLR-1")
    file = lea.file("HLR-1")
    expect file.summary.status is :changes_requested
    expect file.reviews.map(it => Text("{it.reviewer}: {it.comment}, {it.force.label}"))
      == ["Bruno: No tolerance is given, Counts"]
    expect file.history[..5].map(entry => entry.verb)
      == ["reinstated", "retired", "requested changes to", "reinstated", "retired"]

    anne.revise("HLR-1")
    chloe.approve("HLR-1")
    expect lea.summary("HLR-1").status is :verified
    expect lea.file("HLR-1").subject.baseline.revision == 3
  })
}

test "of reinstating an item and retiring its source at once, exactly one succeeds" {
  play(() => {
    (lea, admin) = (with_two_retired().0, built_in_admin())
    lea.reinstate("HLR-1")
    var racing = [lea.ready(lea.reinstating("TC-1")), admin.ready(admin.retiring("HLR-1"))]
    first = each(0, 1)
    racing.swap(0, first)
    replies = race(racing)
    expect replies.map(reply => Int(reply.status())).sorted() == [200, 400]
    both = if replies[first].status() == 200 { "Awaiting review" } else { "Retired" }
    expect lea.statuses() == [Text("HLR-1 {both}"), "SYS-1 Verified", "TC-1 {both}"]
  })
}

test "an import never reinstates an item, but can change one that has been" {
  play(() => {
    lea = with_two_retired().0
    file = "Item;Title;Status\nHLR-1;Shake the stick;Awaiting review"
    expect lea.preview(file).problems.map(it => Text("{it.row}: {it.reason}"))
      == ["2: It has been retired, so it can't be changed."]
    lea.import_file("Item;Status\nHLR-1;Awaiting review")
    expect lea.summary("HLR-1").status is :retired

    lea.reinstate("HLR-1")
    expect lea.preview(file).changed == 1
    lea.import_file(file)
    expect lea.downloaded_rows()[1..].map(row => Text("{row[0]}, {row[2]}, {row[8]}")) == [
      "HLR-1, Shake the stick, Awaiting review",
      "SYS-1, Stall warning, Verified",
      "TC-1, Stall warning, Retired",
    ]

    expect lea.preview(lea.download()).unchanged == 3
  })
}

type WhileRetired = nothing | source_moved | objection_stands | objection_voided

test "a reinstated item needs a new approval, and its history says why" {
  play(() => {
    (lea, _, bruno, chloe) = with_two_retired()
    meanwhile = WhileRetired.all[each(0..WhileRetired.all.size)]
    lea.reinstate("HLR-1")
    chloe.approve("HLR-1")
    if meanwhile is :objection_stands | :objection_voided { bruno.object("HLR-1") }
    lea.retire("HLR-1")
    if meanwhile is :source_moved { lea.describe("SYS-1", location: "SSS 2") }
    if meanwhile is :objection_voided { bruno.sign_on("SYS-1") }

    lea.reinstate("HLR-1")
    (file, is_disputed) = (lea.file("HLR-1"), meanwhile is :objection_stands)
    expect file.summary.status == if is_disputed { :changes_requested } else { :awaiting_review }
    expect file.reviews.last() is some(it) and it.verdict is :approved and it.force is :out_of_date
    expect lea.entries()[..2]
      == [Text("Léa outdated the approvals on HLR-1"), "Léa reinstated HLR-1"]
    expect file.history[0].detail == "It was reinstated, so it has to be reviewed again."

    chloe.approve("HLR-1")
    expect lea.summary("HLR-1").status == if is_disputed { :changes_requested } else { :verified }
  })
}

test "an item isn't reinstated while nobody could review it" {
  play(() => {
    (lea, _, bruno, chloe) = with_two_retired()
    bruno.sign_on("SYS-1")
    has_left = each(true, false)
    if has_left { lea.disable(chloe) } else { chloe.sign_on("SYS-1") }
    before = lea.entries()
    expect lea.reinstate("HLR-1") fails e
      and e.message.starts_with("HLR-1 can't be reinstated, since nobody would be left to review")
    expect lea.entries() == before and lea.summary("HLR-1").status is :retired

    if not has_left { return }
    lea.client.send(Server.people.enable(chloe.id))
    lea.reinstate("HLR-1")
    expect lea.summary("HLR-1").cover is :one
  })
}

test "of reinstating an item and its last reviewer signing on to its source, exactly one succeeds" {
  play(() => {
    (lea, _, bruno, chloe) = with_two_retired()
    bruno.sign_on("SYS-1")
    var racing = [lea.ready(lea.reinstating("HLR-1")), chloe.ready(chloe.signing_on("SYS-1"))]
    first = each(0, 1)
    racing.swap(0, first)
    replies = race(racing)
    expect replies.map(reply => Int(reply.status())).sorted() == [200, 400]
    is_reinstated = replies[first].status() == 200
    expect lea.summary("HLR-1").cover == if is_reinstated { :one } else { :not_needed }
  })
}

// ## Reinstating, on an item's screen

test "a lead reinstates an item from its screen, and can retire it again" with test_tabs {
  play(() => {
    (lea, anne, _, _) = with_two_retired()
    expect not anne.open("/items/HLR-1").is_visible("Reinstate")
    tab = lea.open("/items/HLR-1")
    tab.click("Reinstate")
    expect tab.has_text(css("dialog"), "Any approvals that it had will be out of date")
    tab.click("Cancel")
    expect lea.summary("HLR-1").status is :retired

    tab.click("Reinstate")
    tab.set_network(each(:ok, :lost_reply(1)))
    tab.click("Reinstate it")
    expect becomes_true(10s, () => tab.texts(css("hgroup .status")) == ["Awaiting review"])
    expect tab.texts(css(".timeline p"))[..2] == ["Léa reinstated HLR-1", "Léa retired HLR-1"]
    expect tab.texts(css("#derived .status")) == ["Retired"]
    expect not tab.is_visible("Reinstate") and tab.is_visible("Sign on to contribute")
    wait(10s)
    expect not tab.screen().contains("already in use")

    for button in ["Manage", "Retire"] { tab.click(button) }
    expect tab.has_text(css("dialog"), "unless it's reinstated.")
    expect not tab.has_text(css("dialog"), "undone")
    for button in ["Retire it", "Reinstate", "Reinstate it"] { tab.click(button) }
    expect lea.entries()[..3]
      == ["reinstated", "retired", "reinstated"].map(verb => Text("Léa {verb} HLR-1"))
  })
}

test "the screen says which source to reinstate first" with test_tabs {
  play(() => {
    tab = with_two_retired().0.open("/items/TC-1")
    for button in ["Reinstate", "Reinstate it"] { tab.click(button) }
    expect tab.is_visible("Reinstate HLR-1 first, since TC-1 derives from it.")
    expect tab.texts(css("hgroup .status")) == ["Retired"]
  })
}

test "a lead whose dialog was already open is told that the item is in use" with test_tabs {
  play(() => {
    (lea, admin) = (with_two_retired().0, built_in_admin())
    tab = lea.open("/items/HLR-1")
    tab.click("Reinstate")
    admin.reinstate("HLR-1")
    if each(false, true) {
      expect becomes_true(10s, () => tab.texts(css("hgroup .status")) == ["Awaiting review"])
    }

    tab.click("Reinstate it")
    expect tab.is_visible("HLR-1 is already in use.")
    expect lea.entries()[..2] == ["Admin reinstated HLR-1", "Léa retired HLR-1"]
  })
}

// ## Changing who is qualified, on reinstating

// Only Bruno is qualified for LLR-1, which is retired. Anne has signed on to its source.
fn with_brunos_retired() -> (Actor, Actor, Actor, Actor) {
  (lea, anne, bruno, chloe) = crew()
  lea.list("SYS-1", [lea, anne, bruno, chloe])
  anne.sign_on("SYS-1")
  lea.list("LLR-1", [bruno], source: "SYS-1")
  lea.retire("LLR-1")
  (lea, anne, bruno, chloe)
}

fn qualified_names(lead: Actor) -> List<Text> {
  lead.file("LLR-1").reviewers.map(it => it.person.name).sorted()
}

test "a lead reinstates an item whose only reviewer is barred, by qualifying another"
    with test_tabs {
  play(() => {
    (lea, _, bruno, _) = with_brunos_retired()
    bruno.sign_on("SYS-1")
    (before, tab) = (lea.entries(), lea.open("/items/LLR-1"))
    tab.click("Reinstate")
    pick(tab, "#qualified", "Anne (barred)")
    tab.click("Reinstate it")
    expect tab.is_visible("Qualify at least one person who is independent for this item.")
    expect lea.summary("LLR-1").status is :retired
    expect qualified_names(lea) == ["Bruno"] and lea.entries() == before

    tab.click("Remove: Anne (barred)")
    pick(tab, "#qualified", "Chloé")
    tab.click("Reinstate it")
    expect tab.texts(css("hgroup .status")) == ["Awaiting review"]
    expect lea.summary("LLR-1").independent == ["Chloé"]
    expect lea.entries()
      == [Text("Léa reinstated LLR-1"), "Léa changed who is qualified for LLR-1"] + before
    expect tab.texts(css(".timeline small"))[0] == "Now qualified: Bruno, Chloé."
  })
}

type Fate = stays | signs_on_to_source | leaves

test "whatever becomes of its reviewers, a retired item can be reinstated, and never by halves"
    with test_tabs {
  set_time_limit(2m)
  (fates, are_chosen) = ([each(Fate.all), each(Fate.all)], [each(true, false), each(true, false)])
  play(() => {
    (lea, _, bruno, chloe) = with_brunos_retired()
    (people, names) = ([bruno, chloe], [Text("Bruno"), "Chloé"])
    tab = lea.open("/items/LLR-1")
    tab.click("Reinstate")
    if are_chosen[1] { pick(tab, "#qualified", "Chloé") }
    if not are_chosen[0] { tab.click("Remove: Bruno") }
    for at, person in people {
      if fates[at] is :signs_on_to_source { person.sign_on("SYS-1") }
      if fates[at] is :leaves { lea.disable(person) }
    }

    wait(5s)
    (before, chosen) = (lea.entries(), [0, 1].filter(at => are_chosen[at]))
    tab.click("Reinstate it")

    // A leaver may stay qualified, but can't become so.
    if chosen.any(at => fates[at] is :stays) and not (are_chosen[1] and fates[1] is :leaves) {
      expect qualified_names(lea) == chosen.map(at => names[at])
      expect lea.entries().size == before.size + if chosen == [0] { 1 } else { 2 }
    } else {
      expect lea.summary("LLR-1").status is :retired
      expect qualified_names(lea) == ["Bruno"] and lea.entries() == before
      for button in ["Cancel", "Reinstate"] { tab.click(button) }
      pick(tab, "#qualified", "Léa")
      tab.click("Reinstate it")
      expect qualified_names(lea) == ["Bruno", "Léa"]
    }

    expect lea.summary("LLR-1").status is :awaiting_review
  })
}

test "reinstating doesn't qualify Admin, or undo another lead's choice of reviewers" {
  play(() => {
    ((lea, _, bruno, chloe), admin) = (with_brunos_retired(), built_in_admin())
    expect lea.reinstate("LLR-1", [bruno, admin]) fails e and e.message.contains("names no person")
    late = lea.reinstating("LLR-1", [bruno, lea])
    admin.reinstate("LLR-1", [chloe])
    admin.retire("LLR-1")
    expect lea.client.send(late) fails e and e.code == "changed_elsewhere"
    expect lea.summary("LLR-1").status is :retired and qualified_names(lea) == ["Chloé"]
  })
}
