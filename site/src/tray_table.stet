// The figures behind the chart of trays.
import fields
import extra/data_table { Query, column }
import ./advice { Advice }
import ./menu { Limits }
import ./words { money, tenths }

data Row { trays: Int, cooked: Int, sold: Int, left: Int, missed: Int, chance: Int, profit: Int }
Row is fields.Fields

pub view TrayTable(advice: Advice, limits: Limits) {
  // One page holds the largest oven's rows.
  var query = Query { page_size: 50 }

  live rows = advice.plans.map(plan => {
    day = plan.outlook
    Row {
      trays: plan.trays,
      cooked: day.cooked / 10,
      sold: day.sold,
      left: day.left,
      missed: day.missed,
      chance: day.sellout_chance,
      profit: day.profit,
    }
  })

  live columns = [
    column("trays", "Trays"), column("cooked", "Cooked"), column("sold", "Sold"),
    column("left", "Left"), column("missed", "Turned away"), column("chance", "Sells out"),
    column("profit", "Profit"),
  ]
  live table =
    data_table.table(@rows, row => "{row.trays}", @columns, query: @query, on.query: @query = value)

  <data_table.Table
    table={@table}
    label="Each number of trays"
    class="tray-table pin-first"
    cards={false}
  >
    view cell(row, field) {
      match field {
        "trays" => "{row.trays}{words.mark(limits, row.trays)}"
        "sold" => "{tenths(row.sold)}"
        "left" => "{tenths(row.left)}"
        "missed" => "{tenths(row.missed)}"
        "chance" => "{row.chance}%"
        "profit" => "{money(row.profit)}"
        else => "{@table.cell_text(row, field)}"
      }
    }
  </data_table.Table>
}
