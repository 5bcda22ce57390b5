// Each of the afternoon's troubles, and what came of it.
import fields
import extra/data_table
import ../rules/day { Day }
import ../rules/mishaps { Trouble }
import ../rules/status
import ../stories
import ../words

data Incident { time: Text, trouble: Text, result: Text, story: Text }
Incident is fields.Fields

fn incident(day: Day, trouble: Trouble) -> Incident {
  (result, story) = match status.standing(day, trouble) {
    :fixed(fix) => ("Fixed", stories.triumph(fix))
    else => ("Missed", stories.story(trouble.mishap).disaster)
  }

  Incident { time: words.clock_time(trouble.begins), trouble: trouble.mishap.title, result, story }
}

pub view IncidentBook(day: Day) {
  live incidents = day.setup.troubles.map(trouble => incident(day, trouble))
  live columns = [
    data_table.column("time", "Time"),
    data_table.column("trouble", "Trouble"),
    data_table.column("result", "Result"),
    data_table.column("story", "What happened", sortable: false),
  ]
  live table = data_table.table(@incidents, row => row.trouble, @columns)

  <data_table.Table table={@table} label="Incident book" class="incidents">
    view cell(row, field) {
      match field {
        "result" => <span
          class="badge"
          class.success={row.result == "Fixed"}
          class.danger={row.result == "Missed"}
        >
          {row.result}
        </span>
        "story" => <span class="story">{row.story}</span>
        else => "{@table.cell_text(row, field)}"
      }
    }
  </data_table.Table>
}
