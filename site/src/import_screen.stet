// Where a lead lists and updates items from a spreadsheet.
import calls { Seen }
import codec
import icons { Icon }
import page { Files }
import router
import uploads
import widgets/toasts
import /share/import_limits { max_bytes, max_items, too_large }
import ../../src/account
import ../../src/importing
import ../../src/previewing { Preview }
import ./import_preview { ImportPreview }
import ./layout { Shell }

// `content` is in base64. The preview isn't a live value, since what the lead confirms has to be
// what they read. `number` counts the previews.
data Previewed { name: Text, content: Text, preview: Preview, number: Int = 1 }

view ImportScreen() at "/import" in Shell {
  live is_lead = await Server.account.is_lead()

  <title>"Import items"</title>
  <hgroup>
    <h1>"Import items"</h1>
    <p>
      "List and update items from a spreadsheet. Nothing is saved until you confirm the preview."
    </p>
  </hgroup>
  if @is_lead { <Importer/> } else { <p class="empty">"Only a quality lead can import items."</p> }
}

view Importer() {
  var shown: Previewed? = none
  var refusal: Text? = none
  live is_busy = choose.running or confirm.running

  action choose(files: List<File>) {
    restart if running

    file = files.first() else return
    if confirm.running { return }
    (@shown, @refusal) = (none, none)
    @shown = await preview_file(file) catch e {
      @refusal = e.message
      return
    }
  }

  action confirm(chosen: Previewed) {
    skip if running

    // allow(unchecked-edit): No refresh changes this preview.
    await Server.importing.confirm(chosen.content, Seen.of(chosen.preview)) catch e {
      if e.code != "changed_elsewhere" { fail e }
      preview = await Server.importing.preview(chosen.content)
      @shown = Previewed { ..chosen, preview, number: chosen.number + 1 }
      @refusal = "{e.message} Here is the new preview."
      return
    }

    toasts.show(
      "Imported {chosen.preview.new.size.with_commas()} new and {chosen.preview.changed.with_commas()} changed."
    )
    router.push("/")
  }

  <uploads.DropZone class="empty chooser" on.files={choose(value)}>
    <uploads.FileButton
      accept=".csv,text/csv"
      multiple={false}
      disabled={confirm.running}
      on.files={choose(value)}
    >
      <Icon name={icons.upload}/>"Choose a CSV file"
    </uploads.FileButton>
    <span role="status">
      if choose.running { "Reading the file…" } else { {@shown?.name else "or drop one here"} }
    </span>
  </uploads.DropZone>
  <Columns is_open={@shown is none}/>
  if @refusal is some(message) {
    <div class="alert danger" role="alert"><p>{message}</p></div>
  }
  if @shown is some(chosen) {
    <ImportPreview
      key={chosen.number}
      preview={chosen.preview}
      is_busy={@is_busy}
      on.confirm={confirm(chosen)}
    />
  }
}

fn preview_file(file: File) -> Previewed {
  if Files.size(file) > max_bytes { fail calls.invalid(too_large) }
  bytes = await Files.read_bytes(file)
    else fail calls.invalid("That file can't be read. Choose it again.")
  content = codec.base64(bytes)
  Previewed { name: Files.name(file), preview: await Server.importing.preview(content), content }
}

view Columns(is_open: Bool) {
  <details class="columns-help" open={is_open}>
    <summary>"What the file needs"</summary>
    <p>
      "The first row names the columns, in any order. Only Item is required, and other columns are ignored. You can "
      <a href="/register.csv" download="register.csv">"download the register"</a>
      ", edit it and import it."
    </p>
    <dl>
      <dt>"Item"</dt>
      <dd>"The identifier. A new one lists an item, and one that's already listed updates it."</dd>
      <dt>"Kind"</dt>
      <dd>"Requirement or Test. A new item needs it, and it can't be changed afterward."</dd>
      <dt>"Title"</dt>
      <dd>"A new item needs it. Changing it puts the item's approvals out of date."</dd>
      <dt>"Location"</dt>
      <dd>
        "Where to find it. Changing it does the same, and to the items derived directly from it too."
      </dd>
      <dt>"Derives from"</dt>
      <dd>"An item in the register or anywhere in the file. It can't be changed afterward."</dd>
      <dt>"Qualified"</dt>
      <dd>
        "Names with commas between them, which replace the whole list. A new item needs it. Leave out a name's own comma, as in Roux Anne."
      </dd>
    </dl>
    <p>
      "A blank cell leaves that detail as it is. Save the file as CSV, with semicolons or commas, in UTF-8 or Windows-1252. It can have up to {max_items.with_commas()} items and 5 MB."
    </p>
  </details>
}
