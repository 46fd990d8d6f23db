// Where a contributor says that they've changed an item.
import calls
import widgets/dialog
import ../../src/reviews { Subject }
import ../../src/revisions

pub view RevisionDialog(subject: Subject, on.close) {
  live decision = calls.deciding_on(subject)

  <dialog.Dialog aria-label="New revision" on.close={on.close()}>
    <form
      on.submit={
        await Server.revisions.issue(@decision.seen, form)
        on.close()
      }
    >
      <h2>"Issue revision {subject.baseline.revision + 1} of {subject.code}"</h2>
      <p>
        "This item, and those derived directly from it, will have to be reviewed again. A request for changes on a derived item will still need its own answer."
      </p>
      <div>
        <label>"What has changed" <textarea name="note" required autofocus></textarea></label>
      </div>
      <footer>
        <button type="button" on.click={on.close()}>"Cancel"</button>
        <button class="primary">"Issue it"</button>
      </footer>
    </form>
  </dialog.Dialog>
}
