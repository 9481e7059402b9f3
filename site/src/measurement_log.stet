// The table of a potter's measurements, including those that were corrected or cleared.
import extra/data_table
import ../../share/bowl { MatchingSet }
import ../../src/potters { LogLine }

pub view MeasurementLog(log: List<LogLine>, set: MatchingSet?) {
  live columns = [
    data_table.column("bowl", "Bowl", has_data: false),
    data_table.column("size.height", "Height (mm)"),
    data_table.column("size.width", "Width (mm)"),
    data_table.column("measurer", "Measured by"),
    data_table.column("at", "When"),
    data_table.column("status", "Status", cell_class: "card-top", has_data: false),
  ]
  live table = data_table.table(log, line => line.id, @columns)

  <data_table.Table table={@table} label="Measurements" empty="Nothing has been measured.">
    view cell(line, field) {
      match field {
        "bowl" => <b>"Bowl {line.number}"</b>
        "measurer" => {
          {line.measurer}
          if line.swapped_with is some(other) {
            " "<small class="muted swap-note">"swapped with {other}"</small>
          }
        }
        "status" => {
          if line.is_ruling { <span class="badge primary">"Ruling"</span>" " }
          <Status line={line} set={set}/>
        }
        else => "{@table.cell_text(line, field)}"
      }
    }
  </data_table.Table>
  if @table.page_count > 1 { <data_table.Footer table={@table}/> }
}

view Status(line: LogLine, set: MatchingSet?) {
  if line.size is none {
    <span class="badge warning">"Cleared"</span>
  } else if not line.is_latest {
    <span class="badge">"Replaced"</span>
  } else if set is some(chosen) and chosen.has(line.number) {
    <span class="badge success">"In the set"</span>
  } else {
    <span class="muted">"Measured"</span>
  }
}
