// The dialog in which the orders are typed or pasted.
import icons { Icon }
import widgets/dialog
import ./order_book
import ./planner

pub view EditOrders() {
  var is_open = false

  <button class="small" on.click={@is_open = true}><Icon name={icons.pencil}/>"Edit orders"</button>
  if @is_open { <Editor on.close={@is_open = false}/> }
}

view Editor(on.close) {
  var opened_on = copy planner.plan
  var text = order_book.write(planner.book)
  var problem = ""
  live line_count = @text.bytes.count(byte => byte == '\n') + 1

  fn apply() {
    was_applied = planner.apply_orders(@text) catch bad {
      @problem = order_book.explain(bad)
      return
    }

    @problem = ""
    if was_applied { on.close() }
  }

  fn use_samples() {
    @text = order_book.write(order_book.samples)
    @problem = ""
  }

  // A plain Dialog would close at a stray click outside it, and lose what she's typed.
  <dialog.AlertDialog class="order-editor" aria-labelledby="editor-title" on.close={on.close()}>
    <form on.submit={apply()}>
      <h2 id="editor-title">"Your orders"</h2>
      <p id="editor-hint">
        "One to a line, as in "
        <code>"Corner shop: A1 A4 B1x3"</code>
        ", where x3 means three cases. "
        "Up to {order_book.max_orders} orders, of up to {order_book.max_cases} cases each."
      </p>
      // A CodeField has line numbers, but takes Tab to indent, so the keys couldn't reach Apply.
      <div class="numbered">
        <div class="numbers" aria-hidden="true">
          {List.filled_by(@line_count, i => "{i + 1}").join("\n")}
        </div>
        <textarea
          aria-label="Orders, one to a line"
          aria-describedby="editor-hint editor-problem"
          autofocus
          spellcheck="false"
          wrap="off"
          rows={@line_count + 1}
          value={edit @text}
        ></textarea>
      </div>
      <div id="editor-problem" role="alert">
        if not @problem.is_empty() { <p><span class="stamp">"Refused"</span> " {@problem}"</p> }
        if planner.book != @opened_on.book {
          <p>"The orders were changed in another tab. Press Apply to replace them with these."</p>
        } else if planner.plan != @opened_on {
          <p>"The sheet was changed in another tab. Press Apply to use these orders with it."</p>
        }
      </div>
      <footer>
        <button type="button" class="samples" on.click={use_samples()}>"Use the samples"</button>
        <button type="button" on.click={on.close()}>"Cancel"</button>
        <button class="primary">"Apply"</button>
      </footer>
    </form>
  </dialog.AlertDialog>
}
