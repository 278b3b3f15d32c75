// The cases crushed and the metres walked, on the original sheet and now.
import ./picking
import ./planner

pub view Totals() {
  <section class="totals" aria-labelledby="totals-title">
    <span id="totals-title">"All orders, before → now"</span>
    <Figures before={planner.original_score} now={planner.score}/>
  </section>
}

pub view Figures(before: picking.Score, now: picking.Score) {
  <dl>
    <Figure title="Crushed" unit="" before={before.crushed} now={now.crushed}/>
    <Figure title="Walked" unit=" m" before={before.metres} now={now.metres}/>
  </dl>
}

view Figure(title: Str, unit: Str, before: Int, now: Int) {
  <div class="figure">
    <dt>{title}</dt>
    <dd><Comparison unit={unit} before={before} now={now}/></dd>
  </div>
}

pub view Comparison(unit: Str, before: Int, now: Int) {
  <span class="comparison">
    <span class="before">"{before} → "</span>
    <b>"{now}{unit} "</b>
    if now < before { <span class="delta better">"−{before - now}"</span> }
    if now > before { <span class="delta worse">"+{now - before}"</span> }
  </span>
}
