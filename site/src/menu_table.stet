// The sheet's table, which has a row for each of the menu's dishes.
import fields
import extra/data_table { Query, column }
import ./doubt { doubt_about }
import ./menu { MenuPlan }
import ./state
import ./words { money, tenths }

// A dish with no past days has no figures.
data Row {
  id: Int,
  name: Text,
  is_sample: Bool,
  has_warning: Bool,
  trays: Int,
  portions: Int,
  profit: Int?,
  sold: Int?,
  left: Int?,
  chance: Int?,
}

Row is fields.Fields

const headings = [
  ("name", "Dish"), ("trays", "Trays"), ("portions", "Portions"), ("profit", "Profit"),
  ("sold", "Sold"), ("left", "Left"), ("chance", "Sells out"),
]

pub view MenuTable(split: MenuPlan) {
  live rows = split.parts.filter_map(part => {
    dish = try state.kitchen.dish(part.id)
    day = part.outlook
    Row {
      id: dish.id,
      name: dish.name,
      is_sample: dish.is_sample,
      has_warning: doubt_about(dish.past) is not none,
      trays: part.trays,
      portions: part.trays * dish.recipe.tray_size,
      profit: day?.profit,
      sold: day?.sold,
      left: day?.left,
      chance: day?.sellout_chance,
    }
  })

  // The rows stay in the order of the tabs, and on one page, so that they all print.
  live columns = headings.map(((field, label)) => column(field, label, sortable: false))
  live query = Query { page_size: max(1, @rows.size) }
  live table = data_table.table(@rows, row => "{row.id}", @columns, query: @query)

  <data_table.Table table={@table} label="The menu’s dishes" class="menu-table in-pane">
    view cell(row, field) {
      match field {
        "name" => <Name row={row}/>
        "trays" => <strong>{row.trays}</strong>
        "portions" => "{row.portions.with_commas()}"
        "profit" => "{row.profit.map(money) else "–"}"
        "sold" => "{row.sold.map(tenths) else "–"}"
        "left" => "{row.left.map(tenths) else "–"}"
        else => if row.chance is some(chance) { "{chance}%" } else { "–" }
      }
    }
  </data_table.Table>
  if @rows.any(row => row.has_warning) {
    <small class="muted">
      "A sold-out warning means that real demand may be quite different. Cook extra once to find out."
    </small>
  }
}

view Name(row: Row) {
  <span class="name">
    <strong>{row.name}</strong>
    if row.is_sample { " " <span class="badge">"Sample"</span> }
    if row.has_warning { " " <span class="badge warning">"Sold-out warning"</span> }
    if row.profit is none { " " <span class="badge">"No past days"</span> }
  </span>
}
