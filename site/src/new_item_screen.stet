// Where a lead lists an item.
import router
import text_search
import widgets/combobox { Option, SearchableSelect }
import ../../src/listing { Source }
import ../../src/records { Kind }
import ../../src/team
import ./layout { Field, Shell }
import ./reviewer_picker { ReviewerPicker }

view NewItemScreen(source: Text = "") at "/new-item" in Shell {
  live sources = await Server.listing.sources()
  live people = await Server.team.active()
  var qualified = List<Text>()

  <title>"List an item"</title>
  <hgroup>
    <h1>"List an item"</h1>
    <p>"Its identifier, kind and source can't be changed afterward."</p>
  </hgroup>

  // allow(unchecked-edit): It only adds an item, and the source is just a suggestion.
  <form
    class="card form"
    on.submit={
      code = await Server.listing.add(form)
      router.push("/items/{code}")
    }
  >
    <div class="pair">
      <Field label="Identifier" name="code" placeholder="HLR-012" required autocomplete="off"/>
      <label>
        "Kind"
        <select name="kind">
          for kind in Kind.all { <option value={kind.name}>{kind.label}</option> }
        </select>
      </label>
    </div>
    <Field label="Title" name="title" required autocomplete="off"/>
    <Field
      label="Where to find it"
      name="location"
      placeholder="A document and section, or a path (optional)"
    />
    <SourcePicker sources={@sources} initial={source.upper_ascii()}/>
    <ReviewerPicker
      people={@people}
      name="qualified"
      chosen={@qualified}
      on.change={@qualified = value}
    />
    <footer>
      <button type="button" on.click={router.push("/")}>"Cancel"</button>
      <button class="primary">"Add to the register"</button>
    </footer>
  </form>
}

view SourcePicker(sources: List<Source>, initial: Str) {
  var search = ""
  live options = sources.map(it => Option { value: it.code, label: "{it.code} · {it.title}" })

  // A source that has gone stays in the field, for the server to refuse. If the field emptied, the
  // item would be listed with no source, and the source's authors could review it.
  live suggested = @options.first_where(option => option.value == initial)
    else Option { value: initial, label: initial }

  <div class="picker">
    <label for="source">"Derives from"</label>
    <SearchableSelect
      id="source"
      name="source"
      placeholder="Nothing, or search for an item"
      initial={if initial.is_empty() { none } else { @suggested }}
      options={@options.filter(option => text_search.contains(option.label, @search))}
      on.search={@search = value}
    />
  </div>
}
