// Where a lead confirms that a retired item is to be in use again. Unlike `dialog.confirm`, this
// stays open if someone else reinstates it meanwhile, so that the lead is told.
import calls
import widgets/dialog
import ../../src/retiring
import ../../src/reviews { Subject }

pub view ReinstateDialog(subject: Subject, on.close) {
  live decision = calls.deciding_on(subject)

  <dialog.Dialog aria-label="Reinstate {subject.code}" on.close={on.close()}>
    <form
      on.submit={
        await Server.retiring.reinstate(@decision.seen)
        on.close()
      }
    >
      <h2>"Reinstate {subject.code}?"</h2>
      <p>
        "It will be in use again. Any approvals that it had will be out of date, and an unanswered request for changes will still need its answer."
      </p>
      <footer>
        <button type="button" on.click={on.close()}>"Cancel"</button>
        <button class="primary">"Reinstate it"</button>
      </footer>
    </form>
  </dialog.Dialog>
}
