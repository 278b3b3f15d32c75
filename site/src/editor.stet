// The dialog in which the orders or the sheet are typed or pasted.
import browser
import icons { Icon }
import widgets/dialog
import ./order_book
import ./planner
import ./sheet_text
import ./text_lines { BadText }

table Subject | title: Str    | label: Str {
  orders      | "Your orders" | "Orders, one to a line"
  sheet       | "Your sheet"  | "Zones, one to a line"
}

pub view EditOrders() {
  var is_open = false

  <button class="small" on.click={@is_open = true}><Icon name={icons.pencil}/>"Edit orders"</button>
  if @is_open { <Editor subject={:orders} on.close={@is_open = false}/> }
}

pub view EditSheet() {
  var is_open = false

  <button class="ghost small edit-sheet" aria-label="Sheet as text" on.click={@is_open = true}>
    <Icon name={icons.pencil}/><span>"Sheet as text"</span>
  </button>
  if @is_open { <Editor subject={:sheet} on.close={@is_open = false}/> }
}

view Editor(subject: Subject, on.close) {
  var opened_on = copy planner.plan
  var text = match subject {
    :orders => order_book.write(planner.book)
    :sheet => sheet_text.write(planner.current)
  }

  var problem = ""
  var bad_line: Int? = none
  live line_count = @text.bytes.count(byte => byte == '\n') + 1

  fn apply() {
    outcome = apply_text(subject, @text) catch bad {
      refuse(bad)
      return
    }

    @problem = ""
    @bad_line = none
    if outcome != :caught_up { on.close() }
  }

  fn refuse(bad: BadText) {
    @problem = bad.message()
    @bad_line = bad.line_number

    // The line numbers stay in view sideways, so showing one wouldn't show the start of its line.
    Window.scroll("editor-lines", 0, 0)
    if @bad_line is not none { Window.scroll_into_view("bad-line") }
  }

  // Replaces the text as her typing would. Setting `@text` would bypass the field's own Undo.
  fn enter(text: Str) {
    field = document.element("textarea#editor-text")
    field.focus()
    if text == @text { return }
    field.select()
    if not document.exec_command(:insert_text, text) { @text = text }
  }

  fn use_samples() {
    enter(order_book.write(order_book.samples))
    @problem = ""
    @bad_line = none
  }

  // A plain Dialog would close at a stray click outside it, and lose what she's typed.
  <dialog.AlertDialog class="editor" aria-labelledby="editor-title" on.close={on.close()}>
    <form on.submit={apply()}>
      <h2 id="editor-title">{subject.title}</h2>
      <p id="editor-hint"><Hint subject={subject}/></p>
      // A CodeField has line numbers, but takes Tab to indent, so the keys couldn't reach Apply.
      <div id="editor-lines" class="numbered" style.--bad-line="{@bad_line else 0}">
        <div class="numbers" aria-hidden="true">
          {List.filled_by(@line_count, i => "{i + 1}").join("\n")}
          if @bad_line is some(number) { <mark id="bad-line">"{number}"</mark> }
        </div>
        <textarea
          id="editor-text"
          aria-label={subject.label}
          aria-describedby="editor-hint editor-problem"
          aria-invalid={@bad_line is not none}
          autofocus
          spellcheck="false"
          wrap="off"
          rows={@line_count + 1}
          value={edit @text}
          // Her typing may move the line.
          on.input={@bad_line = none}
        ></textarea>
      </div>
      <div id="editor-problem" role="alert">
        if not @problem.is_empty() { <p><span class="stamp">"Refused"</span> " {@problem}"</p> }
        if planner.plan != @opened_on {
          <p>{describe_outside_change(subject, @opened_on, planner.plan)}</p>
        }
      </div>
      <footer>
        if subject == :orders {
          <button type="button" class="samples" on.click={use_samples()}>"Use the samples"</button>
        }
        <button type="button" on.click={on.close()}>"Cancel"</button>
        <button class="primary">"Apply"</button>
      </footer>
    </form>
  </dialog.AlertDialog>
}

fn apply_text(subject: Subject, text: Str) -> planner.Outcome {
  match subject {
    :orders => planner.apply_orders(text)
    :sheet => planner.apply_sheet(text)
  }
}

view Hint(subject: Subject) {
  match subject {
    :orders => {
      "One to a line, as in "
      <code>"Corner shop: A1 A4 B1x3"</code>
      ", where x3 means three cases. "
      "Up to {order_book.max_orders} orders, of up to {order_book.max_cases} cases each."
    }
    :sheet => {
      "One zone to a line, with its bays as they’re picked, as in "
      <code>"Blue: B4 B3 B2 B1"</code>
      ". What you name comes first, and the rest follows. An aisle’s four bays stay together."
    }
  }
}

fn describe_outside_change(subject: Subject, before: planner.Plan, now: planner.Plan) -> Text {
  match subject {
    :orders if now.book != before.book =>
      "The orders were changed in another tab. Press Apply to replace them with these."
    :orders => "The sheet was changed in another tab. Press Apply to use these orders with it."
    :sheet if now.sheet != before.sheet =>
      "The sheet was changed in another tab. Press Apply to make it follow this text."
    :sheet => "The orders were changed in another tab. Press Apply to use this sheet with them."
  }
}
