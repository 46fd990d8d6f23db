// The helpers that scenes share: the people, what they do and what they read. A scene runs in
// `play`, from main.tests, and programme.tests has a fuller register.
//
// `Server.FILE.NAME(…)` makes the call that the page would. A client's `send` sends it and returns
// the result, or fails as it would on the page. `post_call` returns the whole reply.
import calls { Edit, ExportCall, Seen }
import codec
import csv
import tasks
import test_tabs { BrowserTab, css }
import server/scenarios {
  Call, Checkpoint, Reply, TestClient, anonymous, as_user, becomes_true, checkpoint, last_as_reply,
}
import ./account { UserName }
import ./history
import ./importing
import ./items
import ./listing { NewItem }
import ./people
import ./previewing { Preview }
import ./records { Code, Comment, Location, Title, Verdict }
import ./register { Summary }
import ./reset
import ./retiring
import ./reviews
import ./revisions
import ./roles { Role }
import ./signing_on

// ## Accounts
// Someone's address is their login at example.com.

// The settings in `play` add an admin, who is `signed_in("admin")`.
pub fn signed_in(login: Str) -> TestClient {
  signing_in = Server.account.sign_in("{login}@example.com", "a-password")
  as_user(login).with_login(anonymous().post_call(signing_in))
}

pub fn id_of(staff: TestClient, login: Str) -> Text {
  everyone = staff.send(Server.people.list())
  copy (everyone.first_where(it => it.email == "{login}@example.com") else panic("not listed")).id
}

// Returns the code at the end of the link in the newest mail to them.
pub fn mailed_code(login: Str, since: Checkpoint) -> Text {
  to_them: Text = "MAIL {login.lower_ascii()}@example.com"
  expect becomes_true(20s, () => not since.outgoing_calls(to_them).is_empty())
  line = copy last_as_reply(since.outgoing_calls(to_them)).body.lines()[0]
  Text(line.cut('#').1 else panic("the mail starts with a link"))
}

// Returns the code in the link that's mailed. Their login is their name in small letters.
pub fn invite_as(staff: TestClient, name: UserName, role: Role = :engineer) -> Text {
  (login, since) = (name.lower_ascii().replace("é", "e"), checkpoint())
  staff.send(Server.people.invite(name, "{login}@example.com", role))
  mailed_code(login, since)
}

pub fn accept(code: Str) {
  anonymous().send(Server.reset.set_password(code, "a-password"))
}

// ## The people

pub data Actor { client: TestClient, id: Text }

// Someone whom Admin has invited, and who has accepted and signed in.
pub fn hire(login: Str, name: Str, role: Role = :engineer) -> Actor {
  (admin, since) = (signed_in("admin"), checkpoint())
  admin.send(Server.people.invite(name, "{login}@example.com", role))
  accept(mailed_code(login, since))
  Actor { client: signed_in(login), id: id_of(admin, login) }
}

// Léa is the quality lead, and the others are engineers.
pub fn crew() -> (Actor, Actor, Actor, Actor) {
  (hire("lea", "Léa", :lead), hire("anne", "Anne"), hire("bruno", "Bruno"), hire("chloe", "Chloé"))
}

// The crew, where TC-1 derives from SYS-1, and Anne has signed on to SYS-1. The three engineers are
// qualified for both.
pub fn with_derived_test() -> (Actor, Actor, Actor, Actor) {
  (lea, anne, bruno, chloe) = crew()
  lea.list("SYS-1", [anne, bruno, chloe])
  lea.list("TC-1", [anne, bruno, chloe], source: "SYS-1")
  anne.sign_on("SYS-1")
  (lea, anne, bruno, chloe)
}

// The account that ADMIN_EMAIL added.
pub fn built_in_admin(login: Str = "admin") -> Actor {
  client = signed_in(login)
  Actor { id: id_of(client, login), client }
}

pub fn ids(people: [Actor]) -> List<Text> { people.map(person => person.id) }

// ## What they do
// A helper whose name ends in -ing makes the call that the page would make now, to be sent later.

// An item is a test if its code starts with TC.
pub fn Actor.list(
  self,
  code: Code,
  qualified: [Actor],
  source: Text? = none,
  title: Title = "Stall warning",
  location: Location = "",
) {
  kind: records.Kind = if code.starts_with("TC") { :test } else { :requirement }
  _ = @client.send(Server.listing.add(NewItem {
    code,
    kind,
    title,
    location,
    source,
    qualified: ids(qualified),
  }))
}

pub fn Actor.signing_on(self, code: Str) -> ExportCall<()> {
  Server.signing_on.sign_on(Seen.of(@client.send(Server.signing_on.preview(code)).commitment))
}

pub fn Actor.sign_on(self, code: Str) { @client.send(@signing_on(code)) }

pub fn Actor.reviewing(self, code: Str, verdict: Verdict, comment: Comment = "") -> ExportCall<()> {
  Server.reviews.record(Seen.of(@file(code).reading), verdict, comment)
}

pub fn Actor.approve(self, code: Str, comment: Comment = "") {
  @client.send(@reviewing(code, :approved, comment))
}

pub fn Actor.object(self, code: Str, comment: Comment = "Give the tolerance.") {
  @client.send(@reviewing(code, :changes_requested, comment))
}

pub fn Actor.revise(self, code: Str, note: Comment = "Gave the tolerance.") {
  @client.send(Server.revisions.issue(Seen.of(@file(code).subject), note))
}

pub fn Actor.qualifying(self, code: Str, qualified: [Actor]) -> ExportCall<listing.Details> {
  seen = @file(code).details
  Server.listing.update(
    code,
    Edit.of(seen, listing.Details { ..seen, qualified: ids(qualified) }),
    [],
  )
}

pub fn Actor.qualify(self, code: Str, qualified: [Actor]) {
  _ = @client.send(@qualifying(code, qualified))
}

pub fn Actor.describe(self, code: Str, title: Title = "Stall warning", location: Location = "") {
  seen = @file(code).details
  details = listing.Details { ..seen, title, location }
  at_stake = @client.send(Server.listing.approvals_at_stake(code, details))
  _ = @client.send(Server.listing.update(code, Edit.of(seen, details), at_stake))
}

pub fn Actor.remove(self, code: Str) {
  @client.send(Server.retiring.remove(Seen.of(@file(code).subject)))
}

pub fn Actor.retiring(self, code: Str) -> ExportCall<()> {
  Server.retiring.retire(Seen.of(@file(code).subject))
}

pub fn Actor.retire(self, code: Str) { @client.send(@retiring(code)) }

// `qualified` is none to leave who is qualified as it is.
pub fn Actor.reinstating(
  self,
  code: Str,
  qualified: List<Actor>? = none,
) -> ExportCall<List<Text>> {
  shown = @file(code)
  was = shown.details.qualified
  Server.retiring.reinstate(
    Seen.of(shown.subject),
    Edit.of(was, qualified.map(it => ids(it)) else was),
  )
}

pub fn Actor.reinstate(self, code: Str, qualified: List<Actor>? = none) {
  _ = @client.send(@reinstating(code, qualified))
}

pub fn Actor.disable(self, other: Actor) {
  shown = @client.send(Server.people.list()).first_where(person => person.id == other.id)
    else panic("they aren't listed")
  _ = @client.send(Server.people.disable(other.id, shown.last_reviewer_of))
}

pub fn Actor.importing(self, file: [u8]) -> ExportCall<()> {
  Server.importing.confirm(codec.base64(file), Seen.of(@preview(file)))
}

pub fn Actor.import_file(self, file: [u8]) { @client.send(@importing(file)) }

// ## At the same time

// A call that this person is about to make, for `race`.
pub fn Actor.ready<T: Owned>(self, call: ExportCall<T>) -> Call { @client.new_call(call) }

// Sends the calls at once, and returns each one's reply. The whole test is run again for each order
// that's tried.
pub fn race(racing: [Call]) -> List<Reply> {
  simulate(only: [], () => tasks.map_index(racing.size, i => racing[i].send()))
}

// ## What they read

pub fn Actor.summary(self, code: Str) -> Summary {
  @client.send(Server.register.list()).first_where(item => item.code == code)
    else panic("it isn't listed")
}

pub fn Actor.file(self, code: Str) -> items.ItemFile { @client.send(Server.items.get(code)) }

// Each item in the register, as in "TC-1 Verified".
pub fn Actor.statuses(self) -> List<Text> {
  @client.send(Server.register.list()).map(it => Text("{it.code} {it.status.label}"))
}

// The first page of the whole register's history, newest first, as the page words it.
pub fn Actor.entries(self) -> List<Text> {
  @client.send(Server.history.recent(none)).entries.map(entry => {
    origin = if entry.origin is :by_import { " by an import" } else { "" }
    Text("{entry.actor} {entry.verb} {entry.code}{origin}")
  })
}

pub fn Actor.preview(self, file: [u8]) -> Preview {
  @client.send(Server.importing.preview(codec.base64(file)))
}

pub fn Actor.download(self) -> Text { @client.get("/register.csv").body }

// The download's rows of cells, with the headings first.
pub fn Actor.downloaded_rows(self) -> List<List<Text>> {
  csv.rows(@download(), ';') catch e { panic("the download can't be read: {e}") }
}

// An item's Status and Approved by in the download, such as "Verified;Anne".
pub fn Actor.status_and_approvers(self, code: Str) -> Text {
  rows = @downloaded_rows()
  expect rows[0][8..10] == ["Status", "Approved by"]
  row = rows.first_where(it => it[0] == code) else panic("it isn't listed")
  row[8..10].join(";")
}

// ## On the page

pub fn Actor.open(self, address: Str) -> BrowserTab { @client.open_tab(address) }

pub fn sign_in_by_form(tab: BrowserTab, login: Str, password: Str) {
  tab.type("Email", "{login}@example.com")
  tab.type("Password", password)
  tab.click("Sign in")
}

// Chooses an option in a combobox.
pub fn pick(tab: BrowserTab, field: Literal, label: Str) {
  tab.type(css(field), label)
  tab.click(css("[role=option]", text: label))
}
