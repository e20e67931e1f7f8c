// The table of finished rows. Choosing one shows its result again.
import fields
import extra/data_table

import ../rules/balls
import ../rules/bets
import ../rules/giveaway { giveaways }
import ../rules/rows { Row }
import ../wording
import ./findings { Findings, MarkedRow }
import ./history { EntryDialog, History, VerdictTag }

pub data Entry { number: Int, repeats: Int, right_bets: Int, verdict: Text, passes: Bool }
pub Entry is fields.Fields

fn Entry.new(number: Int, row: Row) -> Entry {
  found = giveaways(row)
  Entry {
    number,
    repeats: balls.repeats(row),
    right_bets: bets.right_bets(row),
    verdict: wording.row_verdict(found),
    passes: found.is_empty(),
  }
}

pub view RowList(finished: List<Row>) {
  var reopened: Int? = none
  live entries = List.filled_by(finished.size, i => Entry(i + 1, finished[i]))
  live columns = [
    data_table.column("number", "Row"),
    data_table.column("repeats", "Repeats", numeric: true),
    data_table.column("right_bets", "Right bets", numeric: true),
    data_table.column("verdict", "Verdict"),
  ]

  <section class="row-list panel">
    <h2>"Your finished rows"</h2>
    <History
      entries={@entries}
      number_of={entry => entry.number}
      columns={@columns}
      label="Your finished rows"
    >
      view cell(entry, field) {
        match field {
          "number" => <button
            class="link"
            aria-label="Reopen row {entry.number}"
            on.click={@reopened = entry.number}
          >
            "Row {entry.number}"
          </button>
          "repeats" => "{entry.repeats}"
          "right_bets" => "{entry.right_bets}"
          else => <VerdictTag title={entry.verdict} is_good={entry.passes}/>
        }
      }
    </History>
  </section>
  if @reopened is some(number) and finished.get(number - 1) is some(row) {
    <EntryDialog class="reopened" aria-label="Row {number}" on.close={@reopened = none}>
      <header>
        <h2>"Row {number}"</h2>
        <button on.click={@reopened = none}>"Close"</button>
      </header>
      <div class="marked"><MarkedRow row={row}/></div>
      <Findings row={row}/>
    </EntryDialog>
  }
}
