import test_tabs { BrowserTab, css, wait }
import server/scenarios
import /share/item_limits { max_location, max_title }
import ./crew { Actor, crew, pick, race }
import ./main { play }
import ./register { Summary }
import ./state { sample_state }

with scenarios

test "a lead lists an item once, under a source that exists" {
  play(() => {
    (lea, anne, _, _) = crew()
    expect lea.list("HLR-1", [anne], source: "HLR-1") fails e and e.kind is :not_found
    expect anne.list("HLR-1", [anne]) fails e and e.kind is :forbidden
    lea.list("hlr-1", [anne])
    expect lea.list("HLR-1", [anne]) fails e and e.message == "HLR-1 is already in the register."
  })
}

test "an item needs a reviewer who can sign in, and one who is named twice counts once" {
  play(() => {
    (lea, anne, bruno, _) = crew()
    lea.disable(bruno)
    expect lea.list("HLR-1", []) fails e and e.message.starts_with("Qualify at least one")
    expect lea.list("HLR-1", [anne, bruno]) fails e
      and e.message.starts_with("You can only qualify")
    lea.list("HLR-1", [anne, anne])
    expect lea.summary("HLR-1").cover is :one
  })
}

test "a lead lists an item by the form, which explains their mistakes" with test_tabs {
  play(() => {
    (lea, anne, _, _) = crew()
    lea.list("HLR-1", [anne])
    tab = lea.open("/")
    tab.click("List an item")
    tab.type("Identifier", "TC 1")
    tab.type("Kind", "test")
    tab.type("Title", "Stall at low speed")
    tab.type("Derives from", "stall")
    tab.click("HLR-1 · Stall warning")
    tab.click("Add to the register")
    expect tab.is_visible("Use up to 40 letters, digits, hyphens and dots, as in HLR-012.")
    tab.type("Identifier", "tc-1.2")
    tab.click("Add to the register")
    expect tab.is_visible("Qualify at least one person who is independent for this item.")
    tab.type("Qualified reviewers", "chloe")
    tab.click(css("[role=option]", text: "Chloé"))
    tab.click("Add to the register")

    added = lea.summary("TC-1.2")
    expect added.kind is :test and added.source == "HLR-1" and added.independent == ["Chloé"]
  })
}

test "the form's messages give the limits that it goes by" with test_tabs {
  play(() => {
    tab = crew().0.open("/new-item")
    fill_in(tab, ["Anne"])
    tab.type("Title", "a".repeat(max_title + 1))
    tab.type("Where to find it", "a".repeat(max_location + 1))
    tab.click("Add to the register")
    expect tab.is_visible("Enter a title of up to {max_title} characters.")
    expect tab.is_visible("Keep this to {max_location} characters.")
  })
}

test "the form starts with no source, unless it's opened from an item" with test_tabs {
  play(() => {
    (lea, anne, _, _) = crew()
    lea.list("SYS-1", [anne])
    source: Text? = each(none, "SYS-1")
    tab = lea.open(if source is none { "/new-item" } else { "/items/SYS-1" })
    if source is not none {
      for button in ["Manage", "List a derived item"] { tab.click(button) }
    }

    tab.type("Identifier", "HLR-1")
    tab.type("Title", "Stick shaker")
    tab.type("Where to find it", "SRD, section 3.2")
    tab.type("Qualified reviewers", "anne")
    tab.click(css("[role=option]", text: "Anne"))
    tab.click("Add to the register")
    expect tab.address() == "/items/HLR-1" and tab.is_visible("SRD, section 3.2")
    expect lea.summary("HLR-1").source == source
  })
}

test "a lead frees the last reviewer by qualifying another, but can't leave nobody" with test_tabs {
  play(() => {
    (lea, anne, bruno, chloe) = crew()
    lea.list("HLR-1", [anne, bruno])
    anne.sign_on("HLR-1")
    expect lea.qualify("HLR-1", [anne]) fails e and e.message.starts_with("Qualify at least one")
    expect bruno.qualify("HLR-1", [chloe]) fails e and e.kind is :forbidden
    expect not bruno.open("/items/HLR-1").is_visible("Manage")

    tab = lea.open("/items/HLR-1")
    tab.click("Manage")
    tab.click("Edit details and reviewers")
    expect tab.is_visible("Anne (barred)") and not tab.is_visible("Bruno (barred)")
    tab.type("Title", "Stick shaker")
    tab.type(css("#qualified"), "chl")
    tab.click(css("[role=option]", text: "Chloé"))
    tab.click("Save")
    expect tab.texts(css(".timeline small"))[..2]
      == ["Now qualified: Anne, Bruno, Chloé.", "It's now “Stick shaker”."]
    bruno.sign_on("HLR-1")
    expect lea.summary("HLR-1").independent == ["Chloé"]
  })
}

test "an edit from a screen that's behind doesn't undo another" {
  play(() => {
    (lea, anne, bruno, chloe) = crew()
    lea.list("HLR-1", [anne])
    stale = lea.qualifying("HLR-1", [anne, bruno])
    lea.qualify("HLR-1", [chloe])
    expect lea.client.send(stale) fails e and e.code == "changed_elsewhere"
    expect lea.summary("HLR-1").independent == ["Chloé"]
  })
}

test "if a lead drops one reviewer just as the other signs on, one of the two is refused" {
  set_time_limit(2m)
  play(() => {
    (lea, anne, bruno, _) = crew()
    lea.list("HLR-1", [anne, bruno])
    (dropping, signing) = (lea.qualifying("HLR-1", [anne]), anne.signing_on("HLR-1"))
    replies = race([lea.ready(dropping), anne.ready(signing)])
    expect replies.count(reply => reply.status() == 200) == 1
    expect lea.summary("HLR-1").cover is :one
  })
}

test "an item isn't listed without its source, if that's retired while the form is open"
    with test_tabs {
  play(() => {
    (lea, anne, bruno, _) = crew()
    lea.list("HLR-1", [bruno])
    anne.sign_on("HLR-1")
    tab = lea.open("/items/HLR-1")
    for button in ["Manage", "List a derived item"] { tab.click(button) }
    tab.type("Identifier", "TC-1")
    tab.type("Title", "Stall at low speed")
    tab.type("Qualified reviewers", "anne")
    tab.click(css("[role=option]", text: "Anne"))
    lea.retire("HLR-1")
    wait(5s)
    tab.click("Add to the register")
    expect lea.client.send(Server.register.list()).map(item => item.code) == ["HLR-1"]
    expect tab.is_visible("HLR-1 has been retired.")
  })
}

test "Admin stays qualified where an earlier release let it be, until it's taken off" {
  db = sample_state()
  var item = Item { kind: :test, title: "Stall", qualified: ["admin"] }
  set_qualified(db, edit item, ["admin", "ann"])
  expect item.qualified == ["admin", "ann"]
  set_qualified(db, edit item, ["ann"])
  expect set_qualified(db, edit item, ["admin", "ann"]) fails _
}

// ## An edit that costs an approval

fn start_edit(lead: Actor, field: Str) -> BrowserTab {
  tab = lead.open("/items/HLR-3")
  for button in ["Manage", "Edit details and reviewers"] { tab.click(button) }
  tab.type(field, "Something else")
  tab.click("Save")
  tab
}

test "before saving, a lead is shown which items would lose an approval" with test_tabs {
  (field, at_stake) = each(("Title", "HLR-3"), ("Where to find it", "HLR-3 and LLR-3"))
  play(() => {
    (lea, anne, _, _) = crew()
    codes: List<Text> = ["HLR-3", "LLR-3", "TC-3"]
    for i, code in codes {
      lea.list(code, [anne], source: codes.get(i - 1))
      anne.approve(code)
    }

    lea.list("LLR-4", [anne], source: "HLR-3")
    tab = start_edit(lea, field)
    expect tab.screen().contains("The approvals on {at_stake} will go out of date.")
    tab.click("Keep editing")
    expect lea.summary("HLR-3").status is :verified and tab.value(field) == "Something else"
    for button in ["Save", "Save anyway"] { tab.click(button) }
    expect tab.texts(css("hgroup .status")) == ["Awaiting review"] and not tab.is_visible("Save")
    expect tab.texts(css(".timeline p"))[0] == "Léa outdated the approvals on HLR-3"
  })
}

test "a lead is asked again if another item is approved while they're being asked" with test_tabs {
  play(() => {
    (lea, anne, _, _) = crew()
    lea.list("HLR-3", [anne])
    lea.list("LLR-3", [anne], source: "HLR-3")
    anne.approve("HLR-3")
    tab = start_edit(lea, "Where to find it")
    anne.approve("LLR-3")
    wait(5s)
    tab.click("Save anyway")
    expect tab.screen().contains("Nothing was saved, since LLR-3 has just been approved")
    expect lea.file("HLR-3").details.location == ""
    tab.click("Save")
    expect tab.screen().contains("The approvals on HLR-3 and LLR-3 will go out of date.")
    tab.click("Save anyway")
    expect lea.summary("LLR-3").status is :awaiting_review
  })
}

test "nor does confirming undo an edit that was saved while the lead was being asked"
    with test_tabs {
  play(() => {
    (lea, anne, bruno, _) = crew()
    lea.list("HLR-3", [anne])
    anne.approve("HLR-3")
    tab = start_edit(lea, "Title")
    lea.qualify("HLR-3", [anne, bruno])
    wait(5s)
    tab.click("Save anyway")
    expect lea.summary("HLR-3").title == "Stall warning"
    for button in ["Save", "Save anyway"] { tab.click(button) }
    saved = lea.summary("HLR-3")
    expect saved.title == "Something else" and saved.independent == ["Anne", "Bruno"]
  })
}

test "if a lead moves an item just as it's approved, one of the two is refused" {
  set_time_limit(2m)
  play(() => {
    (lea, anne, _, _) = crew()
    lea.list("HLR-1", [anne])
    seen = lea.file("HLR-1").details
    moving =
      Server.listing.update("HLR-1", Edit.of(seen, Details { ..seen, location: "SRD 1" }), [])
    replies = race([lea.ready(moving), anne.ready(anne.reviewing("HLR-1", :approved))])
    expect replies.count(reply => reply.status() == 200) == 1
    file = lea.file("HLR-1")
    expect (file.summary.status is :verified) == (file.details.location == "")
  })
}

// ## The register changes under an open form

fn fill_in(tab: BrowserTab, reviewers: [Str]) {
  tab.type("Identifier", "TC-1")
  tab.type("Title", "Stall at low speed")
  for name in reviewers { pick(tab, "#qualified", name) }
}

fn listed(lead: Actor, code: Str) -> Summary? {
  lead.client.send(Server.register.list()).first_where(item => item.code == code)
}

type SourceChange = retitled | relisted | retired | removed

fn change_source(lead: Actor, change: SourceChange) {
  match change {
    :retitled => lead.describe("HLR-1", title: "Stick shaker")
    :relisted => {
      lead.remove("HLR-1")
      lead.list("HLR-1", [lead])
    }
    :retired => lead.retire("HLR-1")
    :removed => lead.remove("HLR-1")
  }

  wait(5s)
}

type Route = by_picker | by_link | by_old_link

test "an item is listed under the source that the lead chose, or not at all" with test_tabs {
  (change, route) = (each(SourceChange.all), each(Route.all))
  play(() => {
    lea = crew().0
    lea.list("HLR-1", [lea])
    if route is :by_old_link { change_source(lea, change) }
    tab = lea.open(if route is :by_picker { "/new-item" } else { "/new-item?source=HLR-1" })
    if route is :by_picker { pick(tab, "#source", "HLR-1 · Stall warning") }
    fill_in(tab, ["Anne"])
    if route is not :by_old_link { change_source(lea, change) }
    tab.click("Add to the register")
    if change is :retired | :removed {
      expect listed(lea, "TC-1") is none
    } else {
      expect listed(lea, "TC-1")?.source == "HLR-1"
    }
  })
}

test "a chosen reviewer who is then disabled stays in the form, until the lead takes them out"
    with test_tabs {
  is_new = each(true, false)
  play(() => {
    (lea, anne, bruno, _) = crew()
    if not is_new { lea.list("TC-1", [anne]) }
    tab = lea.open(if is_new { "/new-item" } else { "/items/TC-1" })
    if is_new {
      fill_in(tab, ["Anne"])
    } else {
      for button in ["Manage", "Edit details and reviewers"] { tab.click(button) }
    }

    for name in ["Bruno", "Chloé"] { pick(tab, "#qualified", name) }
    lea.disable(bruno)
    wait(5s)
    save = if is_new { "Add to the register" } else { "Save" }
    tab.click(save)
    expect tab.is_visible("You can only qualify people who have joined and can still sign in.")
    for button in ["Remove: Bruno", save] { tab.click(button) }
    expect lea.summary("TC-1").independent == ["Anne", "Chloé"]
  })
}
