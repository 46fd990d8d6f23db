// The register as a spreadsheet, to hand to an auditor, or to edit and import.
import csv
import server/backend { User }
import server/http { Request }
import server/sheets
import server/verbs { Verbs }
import ./register { Summary }
import ./reviews
import ./spreadsheet { Column }
import ./state { database, State }
import ./team

pub fn add_routes(edit router: backend.Router) {
  router.read("GET /register.csv", (user: User, request: Request) => {
    database.read(request, db => {
      filled = sheet(db, user) catch _ { panic("every item that the register names is in it") }
      sheets.download("register.csv", filled)
    })
  })
}

// An import reads the ones that are a Column, and ignores the rest.
const headings: List<Text> = [
  Column.item.label,
  Column.kind.label,
  Column.title.label,
  "Revision",
  Column.source.label,
  "Contributors",
  "Contributors to its source",
  "Independent",
  "Status",
  "Approved by",
  Column.location.label,
  Column.qualified.label,
]

fn sheet(db: State, user: User) -> csv.Writer {
  var writer = spreadsheet.download_writer(headings.size)
  writer.write_row(headings)
  for summary in register.summaries(db, user, db.codes(user)) {
    writer.write_row(row(db, user, summary))
  }

  writer
}

fn row(db: State, user: User, summary: Summary) -> List<Text> {
  item = db.item(user, summary.code)
  source_contributors = summary.source.map(code => db.item(user, code).contributors) else []
  approvals = reviews.newest_first(db, user, summary.code)
    .filter(review => review.verdict is :approved and review.force is :counts)
  [
    summary.code,
    summary.kind.label,
    summary.title,
    "{item.revision}",
    summary.source else "",
    summary.contributors.join(", "),
    team.names(db, user, source_contributors).join(", "),
    summary.independent.join(", "),
    summary.status.label,
    approvals.map(review => review.reviewer).join(", "),
    item.location,
    qualified_cell(db, user, item.qualified),
  ]
}

// An import splits this at its commas, so a name's own are left out. It's still the same name.
pub fn qualified_cell(db: State, user: User, ids: [Text]) -> Text {
  team.names(db, user, ids).map(name => name.replace(", ", " ").replace(",", " ")).join(", ")
}
