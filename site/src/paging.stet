// What goes under a table that's usually short.
import fields
import extra/data_table

// A short table needs no count or page buttons. But a small page size outlasts the rows that it
// was chosen for, so they stay for as long as there's another page.
pub view FooterIfNeeded<T: fields.Fields + Owned + Copy>(table: data_table.table<T>) {
  if table.records.size > 25 or table.page_count > 1 { <data_table.Footer table={table}/> }
}
