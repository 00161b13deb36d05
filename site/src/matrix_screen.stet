// A row for each client and a column for each setting.
import text_search
import extra/data_table { column, Query }
import ../../src/matrix { Cell }
import ./layout { Shell }
import ./tables { Paging }
import ./tally_views { Legend }
import ./value_views { ValueText }

view MatrixScreen(
  edit search: Text = "",
  edit sort: Text = "",
  edit page: Int = 1,
  edit page_size: Int = 25,
  edit setting: Text = "",
) at "/matrix" in Shell {
  live found = await Server.matrix.page(Query {
    search: @search,
    sort: @sort,
    page: @page,
    page_size: @page_size,
  })

  live query = Query { search: @search, sort: @sort, page: @page, page_size: @page_size }
  live shown = @found.settings.filter(it => text_search.contains("{it.name} {it.id}", @setting))

  // No key has a capital letter, so none is mistaken for the first column.
  live columns =
    [column("Client", "Client")] + @shown.map(it => column(it.id, it.name, has_data: false))
  live table = data_table.table(
    @found.page.rows,
    row => row.client.id,
    @columns,
    @query,
    default_sort: "Client",
    server_total: @found.page.total,
    on.query: (@search, _, @sort, @page, @page_size) = value.parts(),
  )

  <title>"Matrix"</title>
  <header>
    <hgroup>
      <h1>"Matrix"</h1>
      <p>"Every client's final value for every setting, and where it comes from."</p>
    </hgroup>
  </header>
  <div class="row matrix-tools">
    <data_table.Search table={@table} label="Client or package"/>
    <input type="search" aria-label="Setting" placeholder="Setting" value={edit @setting}/>
    <span class="end"><Legend/></span>
  </div>
  <data_table.Table
    table={@table}
    label="Final values"
    empty="There are no clients yet."
    cards={false}
    class="pin-first matrix"
  >
    view cell(row, field) {
      if @found.settings.find_where(it => it.id == field) is some(index) {
        if row.cells.get(index) is some(cell) { <MatrixCell cell={cell}/> }
      } else {
        <span class="titled">
          <a href="/clients/{row.client.id}">{row.client.name}</a>
          <small>{row.package}</small>
        </span>
      }
    }
  </data_table.Table>
  <Paging table={@table}/>
}

view MatrixCell(cell: Cell) {
  <span class="matrix-cell from-{cell.source.name}">
    <ValueText value={cell.value}/>
    if cell.source is not :default { <small>{cell.source.label}</small> }
  </span>
}
