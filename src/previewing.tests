import server/scenarios
import ./crew { crew }
import ./main { play }

with scenarios

test "a preview has each new item and each change, in the file's order, and saves nothing" {
  play(() => {
    (lea, anne, bruno, _) = crew()
    for code in ["HLR-1", "HLR-2"] { lea.list(code, [anne, bruno], location: "SRD 1") }
    anne.sign_on("HLR-2")
    before = lea.download()
    file = """
      Item;Kind;Title;Location;Derives from;Qualified;Status
      tc-2;test;Onset;SVCP 2;llr-1;chloé, anne;Verified
      HLR-1;;Spin;SRD 2;;Bruno;
      HLR-2;;Stall warning;;;;
      LLR-1;Requirement;Shaker;;HLR-2;Anne, Chloé;
      """

    qualified = Text("Anne, Chloé")
    expect lea.preview(file) == Preview {
      new: [
        NewRow {
          row: 2,
          code: "TC-2",
          kind: "Test",
          title: "Onset",
          location: "SVCP 2",
          source: "LLR-1",
          qualified,
        },
        NewRow {
          row: 5,
          code: "LLR-1",
          kind: "Requirement",
          title: "Shaker",
          location: "",
          source: "HLR-2",
          qualified,
        },
      ],
      changed: 1,
      unchanged: 1,
      changes: [
        Change { row: 3, code: "HLR-1", column: "Title", was: "Stall warning", now: "Spin" },
        Change { row: 3, code: "HLR-1", column: "Location", was: "SRD 1", now: "SRD 2" },
        Change { row: 3, code: "HLR-1", column: "Qualified", was: "Anne, Bruno", now: "Bruno" },
      ],
      lone_reviewers: [
        LoneReviewer { row: 3, code: "HLR-1", reviewer: "Bruno" },
        LoneReviewer { row: 5, code: "LLR-1", reviewer: "Chloé" },
      ],
      ignored: ["Status"],
      problems: [],
    }

    expect lea.download() == before
    expect anne.preview(file) fails e and e.kind is :forbidden
  })
}

test "a preview names each item that would lose an approval once, even if it isn't in the file" {
  play(() => {
    (lea, anne, _, _) = crew()
    lea.list("HLR-1", [anne])
    for code in ["TC-1", "TC-2", "TC-3", "TC-4"] { lea.list(code, [anne], source: "HLR-1") }
    for code in ["TC-1", "TC-2", "TC-3"] { anne.approve(code) }
    lea.retire("TC-3")
    expect lea.preview("Item;Title;Qualified\nHLR-1;Spin\nTC-1;;Bruno").losses.is_empty()
    expect lea.preview("Item;Title;Location\nTC-2;Spin\nHLR-1;;SRD 2").losses == [
      Loss { row: 2, code: "TC-2", cause: "The title of TC-2 changes." },
      Loss { row: 3, code: "TC-1", cause: "The location of HLR-1 changes." },
    ]
  })
}
