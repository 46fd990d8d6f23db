// Who did what, and when.
import server/backend { User }
import ./records { Action, Event, Item, Origin }
import ./state { State }
import ./team

// It reads as "{actor} {verb} {code}", then "by an import" if it was, with the detail under that.
pub data Entry {
  key number: Int,
  at: Moment,
  actor: Text,
  verb: Text,
  code: Text,
  origin: Origin,
  detail: Text,
}

// `next` is what to pass as `before` for the following page, if there is one.
pub data HistoryPage { entries: List<Entry>, next: Text? }

const page_size = 50

export query recent(user: User, db: State, before: Text?) -> HistoryPage {
  page = db.history_page(user, before else "", page_size)
  HistoryPage { entries: page.items.map(event => describe(db, user, event)), next: page.next }
}

pub fn of_item(db: State, user: User, code: Str) -> List<Entry> {
  db.history_of(user, code).map(event => describe(db, user, event))
}

fn describe(db: State, user: User, event: Event) -> Entry {
  Entry {
    number: event.number,
    at: event.at,
    actor: db.name_of(user, event.actor_id),
    verb: verb_for(event.action),
    code: event.code,
    origin: event.origin,
    detail: detail_of(db, user, event.action),
  }
}

table verb_for(action: Action) -> Str {
  :listed_as(_) or :listed(_, _) => "listed"
  :retitled(_)                   => "changed the title of"
  :relocated(_)                  => "changed the location of"
  :requalified(_)                => "changed who is qualified for"
  :retired                       => "retired"
  :reinstated                    => "reinstated"
  :removed                       => "removed"
  :signed_on                     => "signed on to"
  :revised(_, _)                 => "revised"
  :reviewed(:approved)           => "approved"
  :reviewed(:changes_requested)  => "requested changes to"
  :voided(_)                     => "voided their verdict on"
  :outdated(_)                   => "outdated the approvals on"
}

fn detail_of(db: State, user: User, action: Action) -> Text {
  match action {
    :listed_as(item) => "{outline(item)}, with {names(db, user, item.qualified)} qualified."
    :listed(title, qualified) => "“{title}”, with {names(db, user, qualified)} qualified."
    :revised(revision, note) => "Revision {revision}: {note}"
    :retitled(text) | :relocated(text) => "It's now “{text}”."
    :requalified(qualified) => "Now qualified: {names(db, user, qualified)}."
    :voided(cause) => "They signed on to {cause}."
    :outdated(:objection_voided(code)) =>
      "They signed on to {code}, which voided their request for changes."
    :outdated(:retitled) => "Its title changed."
    :outdated(:relocated(code)) => "The location of {code} changed."
    :outdated(:source_revised(code)) => "Its source, {code}, was revised."
    :outdated(:reinstated) => "It was reinstated, so it has to be reviewed again."
    else => ""
  }
}

fn outline(item: Item) -> Text {
  origin = if item.source is some(source) { "derived from {source}" } else { "with no source" }
  place = if item.location.is_blank() { "" } else { ", at “{item.location}”" }
  "“{item.title}”, a {item.kind.label.lower_ascii()} {origin}{place}"
}

fn names(db: State, user: User, ids: [Text]) -> Text { team.names(db, user, ids).join(", ") }
