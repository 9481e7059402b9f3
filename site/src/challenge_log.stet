// The table of the challenges to a potter's bowls.
import extra/data_table
import ../../share/bowl { Verdict }
import ../../src/potters { ChallengeLine }
import ./wording { size_text }

pub view ChallengeLog(lines: List<ChallengeLine>) {
  live columns = [
    data_table.column("bowl", "Bowl", has_data: false),
    data_table.column("challenger", "Challenged by"),
    data_table.column("at", "When"),
    data_table.column("size", "Size challenged", has_data: false),
    data_table.column("outcome", "Outcome", cell_class: "card-top", has_data: false),
    data_table.column("referee", "Decided by"),
  ]
  live table = data_table.table(lines, line => line.id, @columns)

  <data_table.Table table={@table} label="Challenges">
    view cell(line, field) {
      match field {
        "bowl" => <b>"Bowl {line.number}"</b>
        "size" => "{size_text(line.size)}"
        "outcome" => <Outcome verdict={line.verdict}/>
        else => "{@table.cell_text(line, field)}"
      }
    }
  </data_table.Table>
  if @table.page_count > 1 { <data_table.Footer table={@table}/> }
}

view Outcome(verdict: Verdict?) {
  match verdict {
    none => <span class="badge warning">"Open"</span>
    some(:upheld) => <span class="badge success">"Upheld"</span>
    some(:lost) => <span class="badge">"Lost"</span>
    some(:dismissed) => <span class="badge">"Dismissed"</span>
  }
}
