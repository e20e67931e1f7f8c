// The table of finished rows. Choosing one shows its result again.
import fields
import extra/data_table
import widgets/dialog

import ../rules/balls
import ../rules/bets
import ../rules/rows { Row }
import ../wording
import ./findings { Findings, MarkedRow }
import ./ledger { rows_on_first_page }

pub data Entry { number: Int, repeats: Int, right_bets: Int, verdict: Text }
pub Entry is fields.Fields

fn Entry.new(number: Int, row: Row) -> Entry {
  Entry {
    number,
    repeats: balls.repeats(row),
    right_bets: bets.right_bets(row),
    verdict: wording.row_verdict(row),
  }
}

pub view RowList(finished: List<Row>) {
  var reopened: Int? = none
  live entries = List.filled_by(finished.size, i => Entry(i + 1, finished[i]))
  live columns = [
    data_table.column("number", "Row"),
    data_table.column("repeats", "Repeats", numeric: true),
    data_table.column("right_bets", "Right bets", numeric: true),
    data_table.column("verdict", "Verdict"),
  ]
  live table =
    data_table.table(@entries, entry => "{entry.number}", @columns, default_sort: "-number")

  <section class="row-list panel">
    <h2>"Your finished rows"</h2>
    <data_table.Table table={@table} label="Your finished rows" class="ledger">
      view cell(entry, field) {
        match field {
          "number" => <button
            class="link"
            aria-label="Reopen row {entry.number}"
            on.click={@reopened = entry.number}
          >
            "Row {entry.number}"
          </button>
          "verdict" => <span class="verdict" class.sensible={entry.verdict == wording.passes}>
            {entry.verdict}
          </span>
          else => "{@table.cell_text(entry, field)}"
        }
      }
    </data_table.Table>
    if finished.size > rows_on_first_page { <data_table.Footer table={@table}/> }
  </section>
  if @reopened is some(number) and finished.get(number - 1) is some(row) {
    <dialog.Dialog class="reopened" aria-label="Row {number}" on.close={@reopened = none}>
      <div class="panel">
        <header>
          <h2>"Row {number}"</h2>
          <button on.click={@reopened = none}>"Close"</button>
        </header>
        <div class="marked"><MarkedRow row={row}/></div>
        <Findings row={row}/>
      </div>
    </dialog.Dialog>
  }
}
