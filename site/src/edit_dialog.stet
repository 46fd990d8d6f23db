// Where a lead changes an item's title, its location and who is qualified to review it.
import calls { Edit }
import editing { Draft }
import form_state
import locale
import widgets/dialog
import ../../src/items { ItemFile }
import ../../src/listing { Details }
import ../../src/team { Colleague }
import ./layout { Field }
import ./reviewer_picker { QualifiedField }

pub view EditDialog(file: ItemFile, active: List<Colleague>, on.close) {
  live code = file.summary.code
  var draft = Draft.of(file.details)

  fn save(change: Edit<Details>) {
    at_stake = await Server.listing.approvals_at_stake(@code, form_state.typed(change))
    if not at_stake.is_empty() {
      detail = "The approvals on {locale.list(at_stake)} will go out of date. Changing the text back won't restore them."
      if not await dialog.confirm(
        "Save your changes to {@code}?",
        detail,
        accept: "Save anyway",
        decline: "Keep editing",
        is_destructive: true,
      ) {
        return
      }
    }

    await Server.listing.update(@code, change, at_stake)
    await on.close()
  }

  <dialog.Dialog aria-label="Edit {@code}" on.close={on.close()}>
    <form edits={edit @draft} key={@code} on.submit={await save(form)}>
      <h2>"Edit {@code}"</h2>
      <Field label="Title" value={edit @draft.title} required/>
      <Field label="Where to find it" value={edit @draft.location}/>
      <QualifiedField file={file} active={active} qualified={edit @draft.qualified}/>
      <footer>
        <button type="button" on.click={on.close()}>"Cancel"</button>
        <button class="primary">"Save"</button>
      </footer>
    </form>
  </dialog.Dialog>
}
