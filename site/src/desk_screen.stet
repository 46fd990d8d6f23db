// What needs this person's attention.
import ../../src/desk
import ../../src/register { Summary }
import ./layout { Shell }
import ./trace { Node }

view DeskScreen() at "/desk" in Shell {
  live mine = await Server.desk.mine()

  <title>"My desk"</title>
  <h1>"My desk"</h1>
  <div class="desk">
    <Tray
      id="to-review"
      title="To review"
      items={@mine.to_review}
      empty="Nothing is waiting for you."
    >
      "These have no verdict that counts, and you're independent for them."
    </Tray>
    <Tray
      id="last-reviewer"
      title="Only you can review"
      items={@mine.last_reviewer_of}
      empty="No item depends on you alone."
    >
      "You can't sign on to these, or to their sources, until someone else is qualified."
    </Tray>
    <Tray
      id="contributions"
      title="You helped write"
      items={@mine.contributions}
      empty="You haven't signed on to any item that's in use."
    >
      "When you've changed one, issue a revision so that it's reviewed again."
    </Tray>
  </div>
}

view Tray(title: Str, items: List<Summary>, empty: Str, children: view(), ...section) {
  <section class="tray" ...>
    <h2>{title} " " <span class="muted count">"{items.size}"</span></h2>
    <small class="muted">children()</small>
    for item in items { <Node item={item}/> }
    if items.is_empty() { <p class="node blank">{empty}</p> }
  </section>
}
