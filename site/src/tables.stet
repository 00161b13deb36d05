// What the tables share.
import fields { Fields }
import extra/data_table

// The buttons for paging, which a table that fits on one page does without.
pub view Paging<T: Fields + Owned + Copy>(table: data_table.table<T>) {
  if (table.total else 0) > data_table.Query {}.page_size { <data_table.Footer table={table}/> }
}
