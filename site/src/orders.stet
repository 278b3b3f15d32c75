// The orders, each with its totes, and their figures before and after the changes.
import icons { Icon }
import ./editor { EditOrders }
import ./order_list { OrderList }
import ./picking
import ./planner
import ./replay
import ./tote_art { ToteDrawing }

const max_boxes = 4

pub view Orders() {
  live count = planner.book.orders.size.with_noun("order", "orders")

  <section class="orders" aria-labelledby="orders-title">
    <header>
      <h2 id="orders-title">
        if planner.has_samples { "Sample orders" } else { "Your {@count}" }
      </h2>
      <EditOrders/>
    </header>
    if planner.book.orders.size > max_boxes {
      <OrderList/>
      <OrderBox
        key={planner.chosen_name}
        name={planner.chosen_name}
        before={planner.original_trolleys[planner.chosen_index]}
        now={planner.chosen_trolley}
      />
    } else {
      for index, order in planner.book.orders key order.name {
        <OrderBox
          name={order.name}
          before={planner.original_trolleys[index]}
          now={planner.trolleys[index]}
        />
      }
    }
  </section>
}

view OrderBox(name: Str, before: picking.Trolley, now: picking.Trolley) {
  live is_chosen = name == planner.chosen_name
  live totes = if @is_chosen { replay.totes } else { now.totes }

  <article class="order" style.--totes="{now.totes.size}" aria-label={name}>
    <h2>
      <button class="plain" aria-pressed={@is_chosen} on.click={planner.choose(name)}>
        <span>{name}</span><Icon name={icons.map_pin}/>
      </button>
    </h2>
    <div class="totes">
      for i, tote in @totes key i {
        <ToteDrawing tote={tote} number={if @totes.size > 1 { i + 1 } else { none }}/>
      }
    </div>
    <Figures before={before.score()} now={now.score()}/>
  </article>
}

pub view Totals() {
  <section class="totals" aria-labelledby="totals-title">
    <span id="totals-title">"All orders, before → now"</span>
    <Figures before={planner.original_score} now={planner.score}/>
  </section>
}

view Figures(before: picking.Score, now: picking.Score) {
  <dl>
    <Figure title="Crushed" unit="" before={before.crushed} now={now.crushed}/>
    <Figure title="Walked" unit=" m" before={before.metres} now={now.metres}/>
  </dl>
}

view Figure(title: Str, unit: Str, before: Int, now: Int) {
  <div class="figure">
    <dt>{title}</dt>
    <dd><Comparison unit={unit} before={before} now={now}/></dd>
  </div>
}

pub view Comparison(unit: Str, before: Int, now: Int) {
  <span class="comparison">
    <span class="before">"{before} → "</span>
    <b>"{now}{unit} "</b>
    if now < before { <span class="delta better">"−{before - now}"</span> }
    if now > before { <span class="delta worse">"+{now - before}"</span> }
  </span>
}
