// Every item in the register, under its totals and its warnings.
import icons { Icon }
import extra/data_table { DataTable, FilterOption, Query, column }
import ../../src/account
import ../../src/records { Kind }
import ../../src/register { Cover, Summary }
import ../../src/state { Status }
import ./labels { Independent, StatusLabel }
import ./layout { Shell }
import ./overview { Overview }

view RegisterScreen(
  edit search: Text = "",
  edit filter: Text = "",
  edit sort: Text = "",
  edit page: Int = 1,
  edit page_size: Int = 25,
) at "/" in Shell {
  live items = await Server.register.list()
  live is_lead = await Server.account.is_lead()
  live query = Query {
    search: @search,
    filter: @filter,
    sort: @sort,
    page: @page,
    page_size: @page_size,
  }

  live table = data_table.table(
    @items,
    item => item.code,
    columns(),
    @query,
    on.query: (@search, @filter, @sort, @page, @page_size) = value.parts(),
  )

  <title>"Register"</title>
  <header>
    <hgroup>
      <h1>"Verification register"</h1>
      <p>
        "Each item is checked by someone who helped write neither it nor the item it derives from."
      </p>
    </hgroup>
    <a class="button ghost wide-only" href="/register.csv" download="register.csv">
      <Icon name={icons.download}/>"Download"
    </a>
    if @is_lead {
      <a class="button ghost" href="/import"><Icon name={icons.upload}/>"Import"</a>
      <a class="button primary" href="/new-item"><Icon name={icons.plus}/>"List an item"</a>
    }
  </header>
  if not @items.is_empty() {
    <Overview items={@items}/>
    <DataTable table={@table} label="Items">
      view cell(item, field) { <Cell item={item} field={field}/> }
    </DataTable>
  } else if @is_lead {
    <div class="empty">
      <p>
        "The register is empty. "
        <a href="/people">"Invite your team"</a>
        ", and then list your requirements and tests."
      </p>
    </div>
  } else {
    <p class="empty">"Your quality lead hasn't listed any items yet."</p>
  }
}

fn columns() -> List<data_table.Column> {
  kinds = Kind.all.map(it => FilterOption { value: it.name, label: it.label })
  covers = Cover.all.map(it => FilterOption { value: it.name, label: it.label })
  statuses = Status.all.map(it => FilterOption { value: it.name, label: it.label })
  [
    column("code", "Item", cell_class: "wrap", also_shows: ["title"]),
    column("kind", "Kind", options: kinds, cell_class: "wide-only"),
    column("source", "Derives from"),
    column("contributors", "Contributors", sortable: false, cell_class: "wrap"),
    column("cover", "Independent", options: covers, cell_class: "wrap", also_shows: [
      "independent",
    ]),
    column("status", "Status", options: statuses),
  ]
}

view Cell(item: Summary, field: Str) {
  match field {
    "code" => <a class="row-link item-name" href="/items/{item.code}">
      <span class="code">{item.code}</span> <span>{item.title}</span>
    </a>
    "kind" => <span class="muted">{item.kind.label}</span>
    "source" => <span class="code muted">{item.source else "–"}</span>
    "contributors" => if item.contributors.is_empty() {
      "–"
    } else {
      {item.contributors.join(", ")}
    }
    "cover" => <Independent item={item}/>
    else => <StatusLabel status={item.status}/>
  }
}
