// The field in which a lead chooses who is qualified. A form reads it as `qualified`.
import text_search
import widgets/combobox { MultiSelect, Option }
import ../../src/team { Colleague }

pub view ReviewerPicker(team: List<Colleague>, edit chosen: List<Option>) {
  var search = ""
  live matches = as_options(team.filter(person => text_search.contains(person.name, @search)))

  <div class="picker">
    <label for="qualified">"Qualified reviewers"</label>
    <MultiSelect
      id="qualified"
      name="qualified"
      placeholder="Type a name"
      chosen={@chosen}
      options={@matches}
      on.search={@search = value}
      on.change={@chosen = value}
    />
    <small class="muted">
      "Choose two or more if you can. Any of them who helps write the item or its source stops counting."
    </small>
  </div>
}

pub fn as_options(people: [Colleague]) -> List<Option> {
  people.map(person => Option { value: person.id, label: person.name })
}
