import test_tabs { BrowserTab, css }
import server/scenarios { becomes_true }
import ./crew { crew }
import ./main { play }
import ./programme { programme }

with scenarios

fn listed(tab: BrowserTab) -> List<Text> { tab.texts(css(".item-name .code")) }

test "the register shows each item's people and status, and adds them up" with test_tabs {
  play(() => {
    tab = programme().1.open("/")
    expect listed(tab) == ["HLR-9", "HLR-10", "LLR-21", "SYS-1", "TC-101", "TC-102", "TC-103"]
    expect tab.texts(css("tbody tr > :nth-child(3)"))
      == ["SYS-1", "SYS-1", "HLR-9", "–", "HLR-9", "HLR-10", "HLR-10"]
    expect tab.texts(css("tbody tr > :nth-child(4)"))
      == ["Bruno Keita", "Étienne Faure", "–", "Anne Roux", "–", "–", "–"]
    expect tab.texts(css("tbody tr > :nth-child(5)")) == [
      "Only Chloé Vidal",
      "Bruno Keita, Chloé Vidal",
      "Anne Roux, Chloé Vidal, Étienne Faure",
      "Bruno Keita, Chloé Vidal, Léa Marchand",
      "Only Chloé Vidal",
      "Anne Roux, Bruno Keita, Léa Marchand",
      "Needs no reviewer",
    ]
    waiting = "Awaiting review"
    expect tab.texts(css("tbody .status"))
      == ["Changes requested", "Verified", waiting, "Verified", waiting, waiting, "Retired"]
    expect tab.texts(css(".stats a")) == ["2 of 6", "3", "1", "2"]
    tab.click("One reviewer left: 2")
    expect listed(tab) == ["HLR-9", "TC-101"]
    tab.visit("/?search=etienne")
    expect listed(tab) == ["HLR-10", "LLR-21"]
  })
}

test "an open register warns when a last reviewer leaves" with test_tabs {
  play(() => {
    (lea, anne, _, chloe, _) = programme()
    tab = anne.open("/")
    expect tab.count(css(".alert")) == 0
    lea.disable(chloe)
    expect becomes_true(15s, () => tab.is_visible("2 items"))
    tab.click("2 items")
    expect listed(tab) == ["HLR-9", "TC-101"]
  })
}

test "an empty register says what comes next" with test_tabs {
  play(() => {
    (lea, anne, _, _) = crew()
    expect lea.open("/").is_visible("Invite your team")
    tab = anne.open("/")
    expect tab.is_visible("Your quality lead hasn't listed any items yet.")
    expect not tab.is_visible("List an item")
  })
}
