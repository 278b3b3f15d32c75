// The sample orders, each with its tote, and their figures before and after the changes.
import icons { Icon }
import ./goods { Order }
import ./picking
import ./planner
import ./replay
import ./sheet { Sheet }
import ./tote_art { ToteDrawing }

pub view Orders() {
  <section class="orders" aria-label="Sample orders">
    for order in Order.all { <OrderBox order={order}/> }
  </section>
}

view OrderBox(order: Order) {
  live before = picking.pick(Sheet.original(), order)
  live tote = planner.totes[Int(order)]

  <article class="order" data-order={order.name}>
    <h2>
      <button
        class="plain"
        aria-pressed={planner.shown_order == order}
        on.click={planner.show_order(order)}
      >
        {order.title}<Icon name={icons.map_pin}/>
      </button>
    </h2>
    <ToteDrawing tote={if order == planner.shown_order { replay.tote } else { @tote }}/>
    <Figures before={@before.score()} now={@tote.score()}/>
  </article>
}

pub view Totals() {
  <section class="totals" aria-labelledby="totals-title">
    <span id="totals-title">"All orders, before → now"</span>
    <Figures before={planner.original_score} now={planner.score}/>
  </section>
}

view Figures(before: picking.Score, now: picking.Score) {
  <dl>
    <Figure title="Crushed" unit="" before={before.crushed} now={now.crushed}/>
    <Figure title="Walked" unit=" m" before={before.metres} now={now.metres}/>
  </dl>
}

view Figure(title: Str, unit: Str, before: Int, now: Int) {
  <div class="figure">
    <dt>{title}</dt>
    <dd>
      <span class="before">"{before} → "</span>
      <b>"{now}{unit} "</b>
      if now < before { <span class="delta better">"−{before - now}"</span> }
      if now > before { <span class="delta worse">"+{now - before}"</span> }
    </dd>
  </div>
}
