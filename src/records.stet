// The rows that the server saves. A form shows the message that follows each `where`.
import server/store
import /share/item_limits { max_location, max_title }

pub type UserName = Text
  where not it.is_blank() and it.char_count() <= 100, "Enter a name of up to 100 characters."

// This follows the person's account, so that the rules can tell who is still able to review.
pub data Person {
  name: UserName,
  has_joined: Bool = true,
  is_disabled: Bool = false,
  is_built_in: Bool = false,  // ADMIN_EMAIL added this account, so it names no person.
  invited_by: Text? = none,   // Who last sent their invitation. Earlier releases didn't save that.
}

pub Person is store.Row {
  version = 2

  // Earlier releases marked a built-in account only by the name that they gave it.
  fn upgrade(take old: PersonV1) -> Person {
    PersonV1 { name, has_joined, is_disabled } = old
    number = name.strip_prefix("Admin ")?.to_int() else 0
    has_given_name = name == "Admin" or (number >= 2 and name == "Admin {number}")
    Person { name, has_joined, is_disabled, is_built_in: has_joined and has_given_name }
  }
}

data PersonV1 { name: UserName, has_joined: Bool = true, is_disabled: Bool = false }
pub PersonV1 is store.Row

// An item's identifier, such as HLR-012.
pub type Code = Text
  where 1 <= it.size <= 40
      and it[0] != '.'
      and it.bytes.all(c => c is 'A'..='Z' | 'a'..='z' | '0'..='9' | '-' | '_' | '.'),
    "Use up to 40 letters, digits, hyphens and dots, as in HLR-012."

pub type Title = Text
  where not it.is_blank() and it.char_count() <= max_title, "Enter a title of up to 160 characters."

pub type Location = Text where it.char_count() <= max_location, "Keep this to 300 characters."

pub table Kind | label: Str {
  requirement  | "Requirement"
  test         | "Test"
}

pub data Item {
  kind: Kind,
  title: Title,
  location: Location = "",
  source: Text? = none,           // The code of the item that it directly derives from.
  qualified: List<Text>,          // The ids of those whom a lead has qualified to review it.
  contributors: List<Text> = [],  // The ids of those who have signed on.
  revision: Int = 1,
  is_retired: Bool = false,

  // outdating.stet explains these two. Only an earlier release's data needs the second.
  round: Int = 0,
  sweeping_revision: Int = 1,
}

pub Item is store.Row {
  version = 2

  fn upgrade(take old: ItemV1) -> Item {
    ItemV1 { kind, title, location, source, qualified, contributors, revision, is_retired, round } =
      old
    Item {
      kind,
      title,
      location,
      source,
      qualified,
      contributors,
      revision,
      is_retired,
      round,
      sweeping_revision: revision,
    }
  }
}

data ItemV1 {
  kind: Kind,
  title: Title,
  location: Location = "",
  source: Text? = none,
  qualified: List<Text>,
  contributors: List<Text> = [],
  revision: Int = 1,
  is_retired: Bool = false,
  round: Int = 0,
}

pub ItemV1 is store.Row

pub type Comment = Text where it.char_count() <= 4_000, "Keep this to 4,000 characters."

pub table Verdict   | label: Str {
  approved          | "Approved"
  changes_requested | "Changes requested"
}

// The revisions of an item and its source that a verdict is about.
pub data Baseline { revision: Int, source_revision: Int? }

pub data Review {
  reviewer_id: Text,
  baseline: Baseline,
  verdict: Verdict,
  comment: Comment,
  at: Moment,
  round: Int = 0,  // The item's, at the time.
}

// Why an item's approvals went out of date.
pub type Lapse =
  | objection_voided(signed_on_to: Text)
  | retitled
  | relocated(code: Text)
  | reinstated
  | source_revised(code: Text)

pub type Action =
  | listed_as(Item)
  | listed(title: Text, qualified: List<Text>)  // Only the first release saved these.
  | retitled(Text)
  | relocated(Text)
  | requalified(List<Text>)
  | retired
  | removed
  | signed_on
  | revised(revision: Int, note: Text)
  | reviewed(Verdict)
  | voided(cause: Text)  // The code of the item that they signed on to.
  | outdated(Lapse)
  | reinstated

pub type Origin = by_hand | by_import

// An entry in the history. They're numbered in order across the whole register.
pub data Event {
  number: Int,
  at: Moment,
  actor_id: Text,
  code: Text,
  action: Action,
  origin: Origin = :by_hand,
}
