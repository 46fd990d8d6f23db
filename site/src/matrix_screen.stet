// Items against people, which shows at a glance whom the team depends on.
import icons { Icon }
import extra/data_table { column }
import widgets/tooltips
import ../../src/matrix { MatrixRow }
import ../../src/state { Standing }
import ../../src/team { Colleague }
import ./layout { Shell }

view MatrixScreen() at "/matrix" in Shell {
  live grid = await Server.matrix.get()
  live columns = columns_for(@grid.people)
  live table = data_table.table(@grid.rows, row => row.code, @columns, default_sort: "left")

  <title>"Independence matrix"</title>
  <header>
    <hgroup>
      <h1>"Independence matrix"</h1>
      <p>"Who can still review what, starting with the items that have the fewest people left."</p>
    </hgroup>
    <div class="finder"><data_table.Search table={@table}/></div>
  </header>
  <Legend/>
  <data_table.Table
    table={@table}
    label="Independence"
    empty="No item is in use."
    cards={false}
    class="pin-first matrix"
  >
    view cell(row, field) { <Cell row={row} field={field} people={@grid.people}/> }
  </data_table.Table>
  <data_table.Footer table={@table}/>
  <tooltips.Tooltips/>
}

fn columns_for(people: [Colleague]) -> List<data_table.Column> {
  var columns: List<data_table.Column> = [
    column("code", "Item", cell_class: "wrap", also_shows: ["title"]),
    column("left", "Left", searchable: false),
  ]
  for person in people {
    columns.push(column(person.id, person.name, has_data: false))
  }

  columns
}

view Cell(row: MatrixRow, field: Str, people: List<Colleague>) {
  match field {
    "code" => <a class="item-name" href="/items/{row.code}">
      <span class="code">{row.code}</span> <span>{row.title}</span>
    </a>
    "left" => <strong
      class="left"
      class.warning={row.cover is :one}
      class.danger={row.cover is :nobody}
    >
      "{row.left}"
    </strong>
    else => {
      position = people.find_where(person => person.id == field) else return
      standing = row.standings.get(position) else return
      <Mark standing={standing} is_last={standing is :independent and row.cover is :one}/>
    }
  }
}

view Mark(standing: Standing, is_last: Bool = false) {
  label = if is_last { "Last independent reviewer" } else { standing.label }

  <span
    class="mark mark-{standing.name}"
    class.last={is_last}
    role="img"
    aria-label={label}
    data-tip={label}
  >
    match standing {
      :independent => if is_last {
        <Icon name={icons.triangle_alert}/>
      } else {
        <Icon name={icons.check}/>
      }
      :wrote_item => <Icon name={icons.pen_line}/>
      :wrote_source => <Icon name={icons.corner_down_right}/>
      else => "·"
    }
  </span>
}

view Legend() {
  <div class="row legend muted" aria-hidden="true">
    <span><Mark standing={:independent} is_last={true}/>"Last independent reviewer"</span>
    for standing in Standing.all if standing is not :disabled {
      <span><Mark standing={standing}/>{standing.label}</span>
    }
  </div>
}
