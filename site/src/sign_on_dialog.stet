// Shows what signing on would do, before the person commits to it.
import calls
import locale
import widgets/dialog
import widgets/toasts
import ../../src/signing_on { Effect, Preview }

pub view SignOnDialog(code: Text, on.close) {
  live preview = Server.signing_on.preview(code)

  <dialog.Dialog aria-label="Before you sign on" on.close={on.close()}>
    <div class="stack">
      <h2>"Sign on to {code}?"</h2>
      if @preview is some(preview) {
        <Consequences preview={preview} on.close={on.close()}/>
      } else {
        <p class="skeleton">"Working out what that would change…"</p>
      }
    </div>
  </dialog.Dialog>
}

view Consequences(preview: Preview, on.close) {
  live decision = calls.deciding_on(preview.commitment)

  <form
    on.submit={
      await Server.signing_on.sign_on(@decision.seen)
      toasts.show("You've signed on to {preview.commitment.code}.", kind: :success)
      on.close()
    }
  >
    <p>
      "This bars you from reviewing the items below, and any that's later derived directly from {preview.commitment.code}. "
      <strong>"It can't be undone."</strong>
    </p>
    <ul class="list effects">
      for effect in preview.effects { <EffectRow effect={effect}/> }
    </ul>
    if preview.refusal is some(reason) {
      <p class="alert danger">{reason}</p>
    } else if not preview.commitment.voids.is_empty() {
      <p class="alert warning">
        "This voids your verdict on {locale.list(preview.commitment.voids)}."
      </p>
    }
    <footer>
      <button type="button" on.click={on.close()}>"Cancel"</button>
      <button class="primary" disabled={preview.refusal is not none}>"Sign on for good"</button>
    </footer>
  </form>
}

view EffectRow(effect: Effect) {
  <li>
    <span class="code">{effect.code}</span>
    match effect.remaining {
      [] => <span class="badge danger end">"Leaves nobody"</span>
      [name] => <span class="badge warning end">"Leaves only {name}"</span>
      else => <span class="muted end">"Leaves {effect.remaining.join(", ")}"</span>
    }
  </li>
}
