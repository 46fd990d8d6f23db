import test_tabs { css }
import server/scenarios
import ./crew { crew }
import ./main { play }
import ./people

with scenarios

test "a lead lists an item once, under a source that exists" {
  play(() => {
    (lea, anne, _, _) = crew()
    expect lea.list("HLR-1", [anne], source: "HLR-1") fails e and e.kind is :not_found
    expect anne.list("HLR-1", [anne]) fails e and e.kind is :forbidden
    lea.list("hlr-1", [anne])
    expect lea.list("HLR-1", [anne]) fails e and e.message == "HLR-1 is already in the register."
  })
}

test "an item needs a reviewer who can sign in, and one who is named twice counts once" {
  play(() => {
    (lea, anne, bruno, _) = crew()
    lea.client.send(Server.people.set_disabled(bruno.id, true))
    expect lea.list("HLR-1", []) fails e and e.message.starts_with("Qualify at least one")
    expect lea.list("HLR-1", [anne, bruno]) fails e
      and e.message.starts_with("You can only qualify")
    lea.list("HLR-1", [anne, anne])
    expect lea.summary("HLR-1").cover is :one
  })
}

test "a lead lists an item by the form, which explains their mistakes" with test_tabs {
  play(() => {
    (lea, anne, _, _) = crew()
    lea.list("HLR-1", [anne])
    tab = lea.open("/")
    tab.click("List an item")
    tab.type("Identifier", "TC 1")
    tab.type("Kind", "test")
    tab.type("Title", "Stall at low speed")
    tab.type("Derives from", "stall")
    tab.click("HLR-1 · Stall warning")
    tab.click("Add to the register")
    expect tab.is_visible("Use up to 40 letters, digits, hyphens and dots, as in HLR-012.")
    tab.type("Identifier", "tc-1.2")
    tab.click("Add to the register")
    expect tab.is_visible("Qualify at least one person who is independent for this item.")
    tab.type("Qualified reviewers", "chloe")
    tab.click(css("[role=option]", text: "Chloé"))
    tab.click("Add to the register")

    added = lea.summary("TC-1.2")
    expect added.kind is :test and added.source == "HLR-1" and added.independent == ["Chloé"]
  })
}
