// Every item in the register.
import extra/data_table { DataTable, column }
import ../../src/account
import ../../src/register
import ./layout { Shell }

view RegisterScreen() at "/" in Shell {
  live items = await Server.register.list()
  live is_lead = await Server.account.is_lead()
  live columns = [column("code", "Item", cell_class: "code"), column("title", "Title")]
  live table = data_table.table(@items, item => item.code, @columns)

  <title>"Register"</title>
  <header>
    <h1>"Register"</h1>
    if @is_lead {
      <a class="button primary" href="/new-item">"List an item"</a>
    }
  </header>
  <DataTable table={@table} label="Items"/>
}
