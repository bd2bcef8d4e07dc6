// The Trials tab, which sets the log out as a table.
import fields
import extra/data_table
import ./design { Design }
import ./picture/thumbnail { Thumbnail }
import ./tally { Figure }
import ./trial_log { Entry }

data Row { key: Text }
Row is fields.Fields

fn column(name: Str, label: Str, numeric: Bool = false) -> data_table.Column {
  data_table.column(name, label, sortable: false, numeric: numeric, has_data: false)
}

pub view Trials(on.use: Design) {
  live columns = [
    column("design", "Design"),
    column("wicks", "Wicks"),
    data_table.Column { ..column("draft", "Draft"), cell_class: "wrap" },
  ]
    + Figure.all.map(figure => column(figure.name, figure.label, numeric: true))
    + [column("marks", "Marks"), data_table.actions_column("Actions", width: 116)]
  live rows: List<Row>? = if trial_log.is_loading {
    none
  } else {
    trial_log.listed.map(key => Row { key })
  }

  live table = data_table.table(@rows, row => row.key, @columns)

  <section class="trials">
    <data_table.Table
      table={@table}
      class="pin-first"
      cards={false}
      label="The latest trials, newest first"
      empty="No trials yet. Pour a candle, and it's logged here when it goes out."
    >
      view cell(row, field) {
        if trial_log.entries.get(row.key) is some(entry) {
          <Cell entry_key={row.key} entry={entry} field={field} on.use={on.use(value)}/>
        }
      }
    </data_table.Table>
  </section>
}

view Cell(entry_key: Str, entry: Entry, field: Str, on.use: Design) {
  outcome = entry.outcome

  match field {
    "design" => <Thumbnail mold={entry.design.mold} label={entry.design.describe()}/>
    "wicks" => for k, wick in outcome.wicks key k { <div>{tally.describe_end(wick)}</div> }
    "draft" => "{tally.describe_breeze(outcome.breeze)}"
    "marks" => {
      if outcome.is_stopped { <div class="badge">"stopped"</div> }
      if outcome.is_by_hand { <div class="badge">"by hand"</div> }
    }
    "actions" => {
      <button class="small" on.click={on.use(entry.design)}>"Use this design"</button>
      <button class="small ghost" on.click={trial_log.delete(entry_key)}>"Delete"</button>
    }
    else => if Figure.from_name(field) is some(figure) { {figure.text_in(outcome.report)} }
  }
}
