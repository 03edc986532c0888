// A member's own reports and tips.
import locale
import extra/data_table { DataTable }
import widgets/tabs
import ../../src/activity { Activity, OwnReport }
import ../../src/rows { Story }
import ./correction_dialog { CorrectButton }
import ./layout { Shell }
import ./report_actions { WithdrawButton }
import ./tip_card { TipCard }
import ./tip_parts { OutcomeLabel }

table Part | label: Str {
  reports  | "Your reports"
  tips     | "Your tips"
}

view ActivityScreen(edit show: Part = :reports) at "/logbook" in Shell {
  live mine = await Server.activity.mine()

  <title>"Logbook"</title>
  <hgroup>
    <h1>"Logbook"</h1>
    <p>"Everything that you've reported and posted."</p>
  </hgroup>
  <tabs.Tabs
    id="logbook"
    aria-label="Logbook"
    items={Part.all}
    selected={@show}
    on.select={@show = value}
  >
    view label(part) { {part.label} }
  </tabs.Tabs>
  <tabs.Panel id="logbook">
    if @show is :tips {
      <OwnTips mine={@mine}/>
    } else if @mine.reports.is_empty() {
      <p class="empty">"After a trip, open a tip that you tried and say how it went."</p>
    } else {
      <ReportTable rows={@mine.reports}/>
    }
  </tabs.Panel>
}

view OwnTips(mine: Activity) {
  if mine.tips.is_empty() {
    <p class="empty">"You have no tips on the board. " <a href="/post">"Post one"</a></p>
  } else {
    <ul class="card tips">
      for card in mine.tips { <TipCard card={card}/> }
    </ul>
  }
  if not mine.taken_down.is_empty() {
    <h2>"Taken off the board"</h2>
    <ul class="list gone">
      for tip in mine.taken_down { <li><a href="/tips/{tip.id}">{tip.title}</a></li> }
    </ul>
  }
}

view ReportTable(rows: List<OwnReport>) {
  live columns = [
    data_table.column("title", "Tip", cell_class: "wrap"),
    data_table.column("traveled_on", "Travel date"),
    data_table.column("outcome", "Outcome", filter: true),
    data_table.column("struck_for", "Status", cell_class: "wrap"),
    data_table.actions_column("Actions", width: 190),
  ]
  live table = data_table.table(rows, row => row.id, @columns, default_sort: "-traveled_on")

  <DataTable table={@table} label="Your reports">
    view cell(row, field) {
      match field {
        "title" => <a href="/tips/{row.tip_id}">{row.title}</a>
        "traveled_on" => "{locale.date(row.traveled_on)}"
        "outcome" => <OutcomeLabel outcome={row.outcome}/>
        "struck_for" => if row.struck_for is some(reason) {
          <span class="warning">"Struck: {reason}"</span>
        } else {
          "Counted"
        }
        else => {
          if row.may_correct {
            <CorrectButton
              id={row.id}
              story={Story { traveled_on: row.traveled_on, outcome: row.outcome, note: row.note }}
            />
          }
          if row.may_withdraw {
            <WithdrawButton id={row.id} traveled_on={row.traveled_on}/>
          }
        }
      }
    }
  </DataTable>
}
