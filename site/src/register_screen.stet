// Every item in the register.
import extra/data_table { DataTable, column }
import ../../src/register
import ./layout { Shell }

view RegisterScreen() at "/" in Shell {
  live items = await Server.register.list()
  live columns = [column("code", "Item", cell_class: "code"), column("title", "Title")]
  live table = data_table.table(@items, item => item.code, @columns)

  <title>"Register"</title>
  <h1>"Register"</h1>
  <DataTable table={@table} label="Items"/>
}
