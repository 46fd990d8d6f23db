import server/scenarios { anonymous }
import ./main { play }
import ./programme { programme }

test "the spreadsheet has every item, and leaves out a void approval" with scenarios {
  play(() => {
    // A row is put in quotes if it has a comma.
    lines =
      programme().1.client.get("/register.csv").body.lines().map(line => line.replace("\"", ""))
    expect lines.size == 8
    expect lines[1]
      == "HLR-9;Requirement;Trigger the stick shaker at the threshold;1;SYS-1;Bruno Keita;Anne Roux;Chloé Vidal;Changes requested;"
    expect lines[2]
      == "HLR-10;Requirement;Vote among three angle-of-attack probes;1;SYS-1;Étienne Faure;Anne Roux;Bruno Keita, Chloé Vidal;Verified;Chloé Vidal"
    expect anonymous().get("/register.csv").status() == 401
  })
}
