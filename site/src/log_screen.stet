// Every drill that the station has held.
import fields
import locale
import time
import extra/data_table { DataTable, FilterOption }
import ../../share/status { Status, status_label }
import ../../src/overview { ListedDrill }
import ./drill_parts { DeadlinesBadge, StatusMark, TargetBadge }
import ./layout { Shell }
import ./words

data LogRow {
  id: Text,
  plan: Text,
  number: Int,
  held_on: time.Date,
  status: Status,
  discard_note: Text,
  total: Int?,
  target: Int?,
  missed_deadlines: Int,
}

LogRow is fields.Fields

fn LogRow.new(drill: ListedDrill) -> LogRow {
  ListedDrill { heading, status, total, missed_deadlines, discarded } = drill
  LogRow {
    id: heading.id,
    plan: heading.plan_name,
    number: heading.number,
    held_on: heading.held_on,
    status,
    discard_note: discarded.map(it => words.discard(it)) else "",
    total,
    target: heading.target,
    missed_deadlines,
  }
}

fn columns() -> List<data_table.Column> {
  statuses =
    Status.all.map(status => FilterOption { value: status.name, label: status_label(status) })
  [
    data_table.column("plan", "Plan", filter: true, cell_class: "wrap"),
    data_table.column("number", "Drill"),
    data_table.column("held_on", "Held on"),
    data_table.column("status", "Status", options: statuses, cell_class: "wrap", also_shows: [
      "discard_note",
    ]),
    data_table.column("total", "Total"),
    data_table.column("target", "Against target", sortable: false, searchable: false),
  ]
}

view LogScreen() at "/drills" in Shell {
  live drills = await Server.overview.log()
  live table = data_table.table(@drills.map(drill => LogRow(drill)), row => copy row.id, columns())

  <title>"Drills"</title>
  <header>
    <hgroup><h1>"Drills"</h1><p>"Every drill that the station has held, latest first."</p></hgroup>
  </header>
  <DataTable table={@table} label="Drills" empty="No drills have been held yet.">
    view cell(row, field) {
      match field {
        "plan" if row.status is not :discarded => <a class="row-link" href="/drills/{row.id}">
          {row.plan}
        </a>
        "held_on" => "{locale.date(row.held_on)}"
        "status" => <div>
          <StatusMark status={row.status}/>
          if row.status is :discarded { <small class="muted">{row.discard_note}</small> }
        </div>
        "total" => if row.total is some(total) { <b>{words.seconds(total)}</b> }
        "target" => if row.total is some(total) {
          <TargetBadge total={total} target={row.target}/>
          if row.target is not none and row.missed_deadlines > 0 { <br/> }
          <DeadlinesBadge missed={row.missed_deadlines}/>
        }
        else => "{@table.cell_text(row, field)}"
      }
    }
  </DataTable>
}
