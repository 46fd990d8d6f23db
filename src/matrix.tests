import test_tabs { BrowserTab, css }
import server/scenarios
import ./crew { signed_in }
import ./main { play }
import ./programme { programme }

// Reads the marks of the six people, whose columns follow the first two.
fn marks(tab: BrowserTab, code: Str) -> List<Text> {
  tab.type(css("input[type=search]"), code)
  scenarios.wait(1s)
  List.filled_by(
    6,
    i => tab.attribute(css("tbody tr > :nth-child({i + 3}) .mark"), "aria-label") else "",
  )
}

test "the matrix puts each person's standing under their name" with scenarios, test_tabs {
  play(() => {
    expect signed_in("admin").open_tab("/matrix").is_visible("No item is in use.")
    tab = programme().1.open("/matrix")
    expect tab.texts(css(".item-name .code"))
      == ["HLR-9", "TC-101", "HLR-10", "LLR-21", "SYS-1", "TC-102"]
    expect tab.texts(css(".left")) == ["1", "1", "2", "3", "3", "3"]
    expect tab.texts(css("thead th"))[2..]
      == ["Admin", "Anne Roux", "Bruno Keita", "Chloé Vidal", "Étienne Faure", "Léa Marchand"]
    (no, yes) = ("Not qualified", "Independent")
    expect marks(tab, "HLR-9")
      == [no, "Helped write its source", "Helped write it", "Last independent reviewer", no, no]
    expect marks(tab, "TC-102") == [no, yes, yes, no, "Helped write its source", yes]
  })
}
