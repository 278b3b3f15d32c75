// Every order and its figures, for when there are too many to give each a box.
import fields
import extra/data_table { Query, column }
import ./figures { Comparison }
import ./order_book
import ./picking { Score }
import ./planner

data Listed is fields.Fields { name: Text, before: Score, now: Score }

const columns = [
  column("name", "Order", sortable: false, cell_class: "wrap"),
  column("now.crushed", "Crushed", sortable: false),
  column("now.metres", "Walked", sortable: false),
]

// All the rows are drawn, so that the arrow keys and the browser's Find reach every one.
const one_page = Query { page_size: order_book.max_orders }

pub view OrderList() {
  live before = planner.original_trolleys.map(trolley => trolley.score())
  live now = planner.trolleys.map(trolley => trolley.score())
  live rows = picking.worst_first(@now)
    .map(i => Listed { name: planner.book.orders[i].name, before: @before[i], now: @now[i] })

  live table = data_table.table(@rows, row => row.name, columns, one_page)

  <div class="order-list">
    <data_table.Table table={@table} label="Orders, most crushed first" cards={false} tabindex="-1">
      view cell(row, field) {
        match field {
          "name" => <Choice name={row.name}/>
          "now.crushed" => <Comparison unit="" before={row.before.crushed} now={row.now.crushed}/>
          else => <Comparison unit=" m" before={row.before.metres} now={row.now.metres}/>
        }
      }
    </data_table.Table>
  </div>
}

// As radio buttons, 200 orders are one stop for Tab.
view Choice(name: Str) {
  <label>
    <input
      type="radio"
      name="chosen-order"
      checked={name == planner.chosen_name}
      on.change={planner.choose(name)}
    />
    {name}
  </label>
}
