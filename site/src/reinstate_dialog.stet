// Where a lead confirms that a retired item is to be in use again, and with which reviewers. Unlike
// `dialog.confirm`, this stays open if someone else reinstates it meanwhile, so that the lead is
// told.
import calls
import editing { Draft }
import widgets/dialog
import ../../src/items { ItemFile }
import ../../src/retiring
import ../../src/team { Colleague }
import ./reviewer_picker { QualifiedField }

pub view ReinstateDialog(file: ItemFile, active: List<Colleague>, on.close) {
  live code = file.summary.code
  live decision = calls.deciding_on(file.subject)
  var qualified = Draft.of(file.details.qualified)

  <dialog.Dialog aria-label="Reinstate {@code}" on.close={on.close()}>
    <form
      edits={edit @qualified}
      key={@code}
      on.submit={
        await Server.retiring.reinstate(@decision.seen, form)
        on.close()
      }
    >
      <h2>"Reinstate {@code}?"</h2>
      <p>
        "It will be in use again. Any approvals that it had will be out of date, and an unanswered request for changes will still need its answer."
      </p>
      <QualifiedField file={file} active={active} qualified={edit @qualified}/>
      <footer>
        <button type="button" on.click={on.close()}>"Cancel"</button>
        <button class="primary">"Reinstate it"</button>
      </footer>
    </form>
  </dialog.Dialog>
}
