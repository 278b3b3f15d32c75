// The orders, each with its totes, and their figures before and after the changes.
import icons { Icon }
import ./editor { EditOrders }
import ./figures { Figures }
import ./order_list { OrderList }
import ./picking
import ./planner
import ./replay
import ./tote_art { ToteDrawing }

const max_boxes = 4

pub view Orders() {
  live count = planner.book.orders.size.with_noun("order", "orders")

  <section class="orders" aria-labelledby="orders-title">
    <header>
      <h2 id="orders-title">
        if planner.has_samples { "Sample orders" } else { "Your {@count}" }
      </h2>
      <EditOrders/>
    </header>
    if planner.book.orders.size > max_boxes {
      <OrderList/>
      <OrderBox
        key={planner.chosen_name}
        name={planner.chosen_name}
        before={planner.original_trolleys[planner.chosen_index]}
        now={planner.chosen_trolley}
      />
    } else {
      for index, order in planner.book.orders key order.name {
        <OrderBox
          name={order.name}
          before={planner.original_trolleys[index]}
          now={planner.trolleys[index]}
        />
      }
    }
  </section>
}

view OrderBox(name: Str, before: picking.Trolley, now: picking.Trolley) {
  live is_chosen = name == planner.chosen_name
  live totes = if @is_chosen { replay.totes } else { now.totes }

  <article class="order" style.--totes="{now.totes.size}" aria-label={name}>
    <h2>
      <button class="plain" aria-pressed={@is_chosen} on.click={planner.choose(name)}>
        <span>{name}</span><Icon name={icons.map_pin}/>
      </button>
    </h2>
    <div class="totes">
      for i, tote in @totes key i {
        <ToteDrawing tote={tote} number={if @totes.size > 1 { i + 1 } else { none }}/>
      }
    </div>
    <Figures before={before.score()} now={now.score()}/>
  </article>
}
