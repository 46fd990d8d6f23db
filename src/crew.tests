// The people that scenes use, and what they do.
import calls { Edit, ExportCall, Seen }
import codec
import test_tabs { BrowserTab }
import server/scenarios { TestClient }
import ./account { signed_in }
import ./importing
import ./items
import ./listing { NewItem }
import ./people { id_of, invited }
import ./previewing { Preview }
import ./records { Code, Comment, Location, Title, Verdict }
import ./register { Summary }
import ./retiring
import ./reviews
import ./revisions
import ./roles { Role }
import ./signing_on

pub data Actor { client: TestClient, id: Text }

pub fn hire(login: Str, name: Str, role: Role = :engineer) -> Actor {
  (client, id) = invited(login, role, name)
  Actor { client, id }
}

// Léa is the quality lead, and the others are engineers.
pub fn crew() -> (Actor, Actor, Actor, Actor) {
  (hire("lea", "Léa", :lead), hire("anne", "Anne"), hire("bruno", "Bruno"), hire("chloe", "Chloé"))
}

// The crew, where TC-1 derives from SYS-1, and Anne has signed on to SYS-1. The three engineers are
// qualified for both.
pub fn with_derived_test() -> (Actor, Actor, Actor, Actor) {
  (lea, anne, bruno, chloe) = crew()
  lea.list("SYS-1", [anne, bruno, chloe])
  lea.list("TC-1", [anne, bruno, chloe], source: "SYS-1")
  anne.sign_on("SYS-1")
  (lea, anne, bruno, chloe)
}

// The account that ADMIN_EMAIL added.
pub fn built_in_admin(login: Str = "admin") -> Actor {
  client = signed_in(login)
  Actor { id: id_of(client, login), client }
}

pub fn ids(people: [Actor]) -> List<Text> { people.map(person => person.id) }

pub fn Actor.open(self, address: Str) -> BrowserTab { @client.open_tab(address) }

// An item is a test if its code starts with TC.
pub fn Actor.list(
  self,
  code: Code,
  qualified: [Actor],
  source: Text? = none,
  title: Title = "Stall warning",
  location: Location = "",
) {
  kind: records.Kind = if code.starts_with("TC") { :test } else { :requirement }
  _ = @client.send(Server.listing.add(NewItem {
    code,
    kind,
    title,
    location,
    source,
    qualified: ids(qualified),
  }))
}

pub fn Actor.summary(self, code: Str) -> Summary {
  @client.send(Server.register.list()).first_where(item => item.code == code)
    else panic("it isn't listed")
}

// The call that the page would make now, which a test can send later.
pub fn Actor.signing_on(self, code: Str) -> ExportCall<()> {
  Server.signing_on.sign_on(Seen.of(@client.send(Server.signing_on.preview(code)).commitment))
}

pub fn Actor.sign_on(self, code: Str) { @client.send(@signing_on(code)) }

pub fn Actor.file(self, code: Str) -> items.ItemFile { @client.send(Server.items.get(code)) }

pub fn Actor.reviewing(self, code: Str, verdict: Verdict, comment: Comment = "") -> ExportCall<()> {
  Server.reviews.record(Seen.of(@file(code).reading), verdict, comment)
}

pub fn Actor.approve(self, code: Str, comment: Comment = "") {
  @client.send(@reviewing(code, :approved, comment))
}

pub fn Actor.object(self, code: Str, comment: Comment = "Give the tolerance.") {
  @client.send(@reviewing(code, :changes_requested, comment))
}

pub fn Actor.revise(self, code: Str, note: Comment = "Gave the tolerance.") {
  @client.send(Server.revisions.issue(Seen.of(@file(code).subject), note))
}

pub fn Actor.qualifying(self, code: Str, qualified: [Actor]) -> ExportCall<listing.Details> {
  seen = @file(code).details
  Server.listing.update(
    code,
    Edit.of(seen, listing.Details { ..seen, qualified: ids(qualified) }),
    [],
  )
}

pub fn Actor.qualify(self, code: Str, qualified: [Actor]) {
  _ = @client.send(@qualifying(code, qualified))
}

pub fn Actor.describe(self, code: Str, title: Title = "Stall warning", location: Location = "") {
  seen = @file(code).details
  details = listing.Details { ..seen, title, location }
  at_stake = @client.send(Server.listing.approvals_at_stake(code, details))
  _ = @client.send(Server.listing.update(code, Edit.of(seen, details), at_stake))
}

pub fn Actor.remove(self, code: Str) {
  @client.send(Server.retiring.remove(Seen.of(@file(code).subject)))
}

pub fn Actor.retiring(self, code: Str) -> ExportCall<()> {
  Server.retiring.retire(Seen.of(@file(code).subject))
}

pub fn Actor.retire(self, code: Str) { @client.send(@retiring(code)) }

// `qualified` is none to leave who is qualified as it is.
pub fn Actor.reinstating(
  self,
  code: Str,
  qualified: List<Actor>? = none,
) -> ExportCall<List<Text>> {
  shown = @file(code)
  was = shown.details.qualified
  Server.retiring.reinstate(
    Seen.of(shown.subject),
    Edit.of(was, qualified.map(it => ids(it)) else was),
  )
}

pub fn Actor.reinstate(self, code: Str, qualified: List<Actor>? = none) {
  _ = @client.send(@reinstating(code, qualified))
}

pub fn Actor.disable(self, other: Actor) {
  shown = @client.send(Server.people.list()).first_where(person => person.id == other.id)
    else panic("they aren't listed")
  _ = @client.send(Server.people.disable(other.id, shown.last_reviewer_of))
}

pub fn Actor.preview(self, file: [u8]) -> Preview {
  @client.send(Server.importing.preview(codec.base64(file)))
}

// The call that confirms the file's preview as it is now, which a test can send later.
pub fn Actor.importing(self, file: [u8]) -> ExportCall<()> {
  Server.importing.confirm(codec.base64(file), Seen.of(@preview(file)))
}

pub fn Actor.import_file(self, file: [u8]) { @client.send(@importing(file)) }

pub fn Actor.download(self) -> Text { @client.get("/register.csv").body }
