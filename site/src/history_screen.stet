// The history of the whole register, newest first.
import locale
import ../../src/history { Entry }
import ./labels { ItemLink }
import ./layout { Shell }

view HistoryScreen(before: Text? = none) at "/history" in Shell {
  live page = await Server.history.recent(before)

  <title>"History"</title>
  <hgroup>
    <h1>"History"</h1>
    <p>"Every change to an item. Nobody can edit or remove an entry."</p>
  </hgroup>
  if @page.entries.is_empty() {
    <p class="empty">"Nothing has happened yet."</p>
  } else {
    <div class="card"><Timeline entries={@page.entries}/></div>
  }
  <nav class="row">
    if before is not none { <a href="/history">"Newest"</a> }
    if @page.next is some(next) { <a href="/history?before={next}" class="end">"Older"</a> }
  </nav>
}

pub view Timeline(entries: List<Entry>) {
  <ol class="timeline">
    for entry in entries {
      <li>
        <p>
          "{entry.actor} {entry.verb} "
          <ItemLink code={entry.code}/> if entry.origin is :by_import { " by an import" }
        </p>
        <time class="muted">{locale.date_time(entry.at)}</time>
        if not entry.detail.is_empty() { <small class="muted comment">{entry.detail}</small> }
      </li>
    }
  </ol>
}
