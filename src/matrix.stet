// Every client's final value for every setting, at once.
import fields { Fields }
import text_search
import extra/data_table
import server/backend { User }
import ../share/layers { Layers, Source }
import ../share/values { Value }
import ./promises
import ./register { Named }
import ./setups
import ./state { State }

pub data Cell is Fields { value: Value, source: Source }

// `cells` are in the order of the matrix's `settings`.
pub data MatrixRow is Fields { client: Named, package: Text, cells: List<Cell> }

pub data Matrix { settings: List<Named>, page: data_table.ServerPage<MatrixRow> }

// The whole of it grows as clients times settings, so it's sent a page of clients at a time.
export query page(_: User, db: State, query: data_table.Query) -> Matrix {
  claim succeeds and result.settings.map(setting => setting.id) == promises.setting_keys(db)
  claim succeeds and every row in result.page.rows {
    row.cells.size == result.settings.size and every column, cell in row.cells {
      cell.value == promises.value_for(db, row.client.id, result.settings[column].id)
        and cell.source == promises.source_for(db, row.client.id, result.settings[column].id)
    }
  }

  words = query.search_words()
  var found = setups.by_name(db).filter(setup => {
    words.all(
      word => text_search.contains("{setup.client.name} {setup.package?.name else ""}", word)
    )
  })

  if query.order("Client").is_descending { found.reverse() }
  chosen = query.page_of(found)
  all_settings = db.settings.all().to_list()
  rows = chosen.rows.map(setup => MatrixRow {
    client: setup.named(),
    package: setup.package?.name else "No package",
    cells: all_settings.map(((key, setting)) => Cell(setup.layers(key, setting))),
  })

  Matrix {
    settings: all_settings.map(((key, setting)) => Named { id: key, name: setting.title }),
    page: data_table.ServerPage { rows, total: chosen.total, query: chosen.query },
  }
}

fn Cell.new(found: Layers) -> Cell { Cell { value: found.value(), source: found.source() } }
