// Where a lead changes an item's title, its location and who is qualified to review it.
import editing { Draft }
import widgets/dialog
import ../../src/items { ItemFile }
import ../../src/listing
import ../../src/team { Colleague }
import ./layout { Field }
import ./reviewer_picker { ReviewerPicker }

pub view EditDialog(file: ItemFile, active: List<Colleague>, on.close) {
  live code = file.summary.code
  live leavers = file.reviewers.map(it => it.person).filter(person => not active.has(person))
  live people = active + @leavers
  var draft = Draft.of(file.details)

  <dialog.Dialog aria-label="Edit {@code}" on.close={on.close()}>
    <form
      edits={edit @draft}
      key={@code}
      on.submit={
        await Server.listing.update(@code, form)
        on.close()
      }
    >
      <h2>"Edit {@code}"</h2>
      <Field label="Title" value={edit @draft.title} required/>
      <Field label="Where to find it" value={edit @draft.location}/>
      <div form-part={edit @draft.qualified}>
        <ReviewerPicker
          people={@people}
          barred={file.barred}
          chosen={@draft.qualified.value() else []}
          on.change={@draft.qualified.set(value)}
        />
      </div>
      <footer>
        <button type="button" on.click={on.close()}>"Cancel"</button>
        <button class="primary">"Save"</button>
      </footer>
    </form>
  </dialog.Dialog>
}
