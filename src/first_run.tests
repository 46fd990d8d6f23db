// Follows "A first run" in README.md, in one tab. If a label or a message changes here, change it
// there too.
import test_tabs { BrowserTab, css, open_tab }
import server/scenarios { checkpoint }
import ./crew { mailed_code, pick, sign_in_by_form }
import ./main { play }

fn open_item_as(tab: BrowserTab, login: Str) {
  tab.click("Sign out")
  sign_in_by_form(tab, login, "a-long-password")
  tab.click("SYS-1 Stall warning")
}

test "a newcomer gets from an empty register to a refused sign-on and a Verified item"
    with scenarios, test_tabs {
  play(() => {
    (tab, since) = (open_tab("/"), checkpoint())
    sign_in_by_form(tab, "admin", "a-password")
    tab.click("People")
    for name in ["Anne", "Bruno"] {
      tab.type("Their name", name)
      tab.type("Their email", "{name.lower_ascii()}@example.com")
      tab.click("Invite")
    }

    for login in ["anne", "bruno"] {
      tab.visit("/reset#{mailed_code(login, since)}")
      tab.type("Password", "a-long-password")
      tab.click("Set password")
    }

    tab.click("Sign in with it")
    sign_in_by_form(tab, "admin", "a-password")
    tab.click("List an item")
    tab.type("Identifier", "SYS-1")
    tab.type("Title", "Stall warning")
    for name in ["Anne", "Bruno"] { pick(tab, "#qualified", name) }
    tab.click("Add to the register")

    open_item_as(tab, "anne")
    for button in ["Sign on to contribute", "Sign on for good"] { tab.click(button) }
    expect tab.is_visible(
      "Bruno is the last independent reviewer of this item, and so can't sign on to it."
    )

    open_item_as(tab, "bruno")
    tab.click("Sign on to contribute")
    expect tab.is_visible(
      "You can't sign on, since nobody would be left to review SYS-1. Ask a quality lead to qualify another reviewer first."
    )

    for button in ["Cancel", "Approve", "Record verdict"] { tab.click(button) }
    expect tab.texts(css("hgroup .status")) == ["Verified"]
  })
}
