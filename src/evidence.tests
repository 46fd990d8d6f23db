import server/scenarios { anonymous }
import ./crew { crew, hire }
import ./main { play }
import ./programme { programme }
import ./records { Code }

test "the spreadsheet has every item, and leaves out a void approval" with scenarios {
  play(() => {
    lines = programme().1.downloaded_rows().map(row => row.join(";"))
    expect lines.size == 8
    expect lines[1]
      == "HLR-9;Requirement;Trigger the stick shaker at the threshold;1;SYS-1;Bruno Keita;Anne Roux;Chloé Vidal;Changes requested;;;Anne Roux, Bruno Keita, Chloé Vidal"
    expect lines[2]
      == "HLR-10;Requirement;Vote among three angle-of-attack probes;1;SYS-1;Étienne Faure;Anne Roux;Bruno Keita, Chloé Vidal;Verified;Chloé Vidal;;Bruno Keita, Chloé Vidal, Étienne Faure"
    expect anonymous().get("/register.csv").status() == 401
  })
}

test "an identifier or a title that looks like a number or a date is marked as text"
    with scenarios {
  code: Code = each("3.10", "007", "1E5", "1-2")
  play(() => {
    lea = hire("lea", "Léa", :lead)
    lea.list(code, [lea], title: code)
    lea.list("TC-1", [lea], source: code)
    expect lea.downloaded_rows()[1..].map(row => row.join(";")) == [
      Text("'{code};Requirement;'{code};1;;;;Léa;Awaiting review;;;Léa"),
      "TC-1;Test;Stall warning;1;'{code};;;Léa;Awaiting review;;;Léa",
    ]
  })
}

test "the last two columns have the location, and all who are qualified" with scenarios {
  play(() => {
    (lea, anne, bruno, _) = crew()
    lea.list("HLR-1", [hire("roux", "Roux, Anne"), bruno, anne], location: "SRD 4.2")
    anne.sign_on("HLR-1")
    lea.disable(bruno)
    [first, row] = lea.downloaded_rows() else panic("there's one item")
    expect first.join(";")
      == "Item;Kind;Title;Revision;Derives from;Contributors;Contributors to its source;Independent;Status;Approved by;Location;Qualified"
    expect row[7..] == ["Roux, Anne", "Awaiting review", "", "SRD 4.2", "Anne, Bruno, Roux Anne"]
  })
}
