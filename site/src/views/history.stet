// What Review's table of urns and the list of finished rows have in common.
import fields
import extra/data_table { Column }
import widgets/dialog

const entries_on_first_page = data_table.Query {}.page_size

// A table that begins with the newest entry. Each entry has to have a field named `number`.
pub view History<T: fields.Fields + Owned + Copy>(
  entries: List<T>,
  number_of: fn(T) -> Int,
  columns: [Column],
  label: Str,
  cell: view(T, Text),
  ...data_table.Table,
) {
  live table =
    data_table.table(entries, entry => "{number_of(entry)}", columns, default_sort: "-number")

  <data_table.Table table={@table} label={label} class="history" cell={cell} .../>
  if entries.size > entries_on_first_page { <data_table.Footer table={@table}/> }
}

// A verdict that's small enough for a cell.
pub view VerdictTag(title: Str, is_good: Bool) {
  <span class="verdict" class.sensible={is_good}>{title}</span>
}

// Shows an entry again, in full. The caller's class gives it a width.
pub view EntryDialog(on.close, children: view(), ...dialog.Dialog) {
  <dialog.Dialog class="entry" on.close={on.close()} ...>
    <div class="panel">children()</div>
  </dialog.Dialog>
}
