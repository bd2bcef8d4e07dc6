// What the page says about the candle: how each wick is doing, its report, and where the wax has
// gone.
import extra/data_table
import ./rules/blend { Dye }
import ./rules/report { Report }
import ./studio { Studio }
import ./tally { Account, Figure }

// Figures that changed on every frame would be hard to read, and counting the wax takes a while.
const update_ms = 250.0

var next_update = 0.0
var wick_news: List<Text> = []
var report = Report {}
var accounts: List<Account> = []

// A new candle's figures shouldn't have to wait for the next update.
pub fn make_due() { @next_update = 0 }

// `now` is the frame's time, in milliseconds.
pub fn update_if_due(studio: Studio, now: F64) {
  if now < @next_update { return }
  @next_update = now + update_ms
  @wick_news = studio.candle.wicks.map(tally.describe_wick)
  @report = studio.trial.report(studio.candle)
  @accounts = tally.accounts(studio.candle.body.wax)
}

pub view Readout() {
  live columns = [
    data_table.column("color", "Wax, mm²", sortable: false),
    data_table.column("solid", "Solid", sortable: false, numeric: true),
    data_table.column("liquid", "Liquid", sortable: false, numeric: true),
    data_table.column("burned", "Burned", sortable: false, numeric: true),
    data_table.column("poured", "Poured", sortable: false, numeric: true),
  ]
  live ledger = data_table.table(@accounts, account => account.color, @columns)

  <section class="readout">
    <ul>
      for k, news in @wick_news key k { <li>{news}</li> }
    </ul>
    <dl class="report">
      for figure in Figure.all {
        <div><dt>{figure.label}</dt><dd>{figure.text_in(@report)}</dd></div>
      }
    </dl>
    <data_table.Table table={@ledger} label="Where the wax is" cards={false}>
      view cell(account, field) {
        if field == "color" and Dye.from_name(account.color) is some(dye) {
          <span class="dot dye-{dye.name}"></span>
        }
        "{@ledger.cell_text(account, field)}"
      }
    </data_table.Table>
  </section>
}
