// The field in which a lead chooses who is qualified.
import editing { Draft }
import text_search
import widgets/combobox { MultiSelect, Option }
import ../../src/items { ItemFile }
import ../../src/team { Colleague }

// `chosen` and `barred` have ids. Someone who is picked keeps their chip if they then leave
// `people`, so that it's the lead who takes them out.
pub view ReviewerPicker(
  people: List<Colleague>,
  chosen: List<Text>,
  barred: List<Text> = [],
  name: HtmlName? = none,
  on.change: List<Text>,
) {
  var search = ""
  var picked = List<Option>()
  live options = people.map(person => Option {
    value: person.id,
    label: if barred.has(person.id) { "{person.name} (barred)" } else { person.name },
  })

  live known = @options + @picked

  <div class="picker">
    <label for="qualified">"Qualified reviewers"</label>
    <MultiSelect
      id="qualified"
      name={name}
      placeholder="Type a name"
      chosen={chosen.filter_map(id => @known.first_where(option => option.value == id))}
      options={@options.filter(option => text_search.contains(option.label, @search))}
      on.search={@search = value}
      on.change={
        @picked = value
        on.change(value.map(option => option.value))
      }
    />
    <small class="muted">
      "Choose two or more if you can. Any of them who helps write the item or its source stops counting."
    </small>
  </div>
}

// The same for an item that's listed, whose leavers may stay qualified.
pub view QualifiedField(
  file: ItemFile,
  active: List<Colleague>,
  edit qualified: Draft<List<Text>>,
) {
  live leavers = file.reviewers.map(it => it.person).filter(person => not active.has(person))

  <div form-part={edit @qualified}>
    <ReviewerPicker
      people={active + @leavers}
      barred={file.barred}
      chosen={@qualified.value() else []}
      on.change={@qualified.set(value)}
    />
  </div>
}
