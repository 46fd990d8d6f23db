import test_tabs { css }
import server/scenarios
import ./main { play }
import ./people { invited }

test "a lead lists an item once, under a source that exists" with scenarios, test_tabs {
  play(() => {
    (lead, _) = invited("lea", :lead)
    new = NewItem { code: "hlr-1", kind: :requirement, title: "Stall", location: "", source: none }
    expect lead.send(Server.listing.add(NewItem { ..new, source: "HLR-1" })) fails e
      and e.kind is :not_found
    expect lead.send(Server.listing.add(new)) == "HLR-1"
    expect lead.send(Server.listing.add(new)) fails e
      and e.message == "HLR-1 is already in the register."
    expect lead.open_tab("/").texts(css("tbody .code")) == ["HLR-1"]
  })
}
