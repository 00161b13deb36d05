// What the tables share.
import fields { Fields }
import extra/data_table

// The buttons for paging, which a short table does without.
pub view Paging<T: Fields + Owned + Copy>(table: data_table.table<T>) {
  if table.page_count > 1 or (table.total else 0) > data_table.Query {}.page_size {
    <data_table.Footer table={table}/>
  }
}
