# Pick Route Outline

The order in which a picker walks is the order in which things land in the tote. This page sets that
order out as a numbered route sheet of zones, aisles and bays. As you rearrange it, the orders restack
in their totes, and show what's crushed and how far the picker walks, before and now. Paste in a day's
real orders, or try the four samples.

With the samples, the original sheet crushes 7 cases in 494 m. There's one that crushes none in 476 m.

It's written in Stet, whose pages are experimental, and has only been tried in Chromium. It has no
server, and keeps the sheet and the orders in the browser's storage.

    stet run --watch    # serves the page, and needs Node 22.15 or later
    stet test --scripts # the page tests need Chromium, and test/speed.py needs Python too
    stet prove

## Using it

- **Drag** a zone, an aisle or a bay, or select it and press **Up** or **Down**. Alt, Shift and an
  arrow move it among its siblings. A finger rests on a line to lift it.
- **Reverse** has an aisle picked from its far end, and **To zone** shifts it into another zone.
- **Edit orders** opens them as text. Escape is the same as Cancel.
- **Sheet as text** does the same for the sheet, to copy it out or to paste one in. On a phone it's
  the pencil on the clipboard.
- **Choose an order** to see its walk on the floor plan, and **Walk it** to watch its totes fill. In
  the list, the arrow keys choose.
- **Suggest** offers the single move that saves the most cases, and then the most metres.
- The buttons on the clipboard fold the bays away, undo, redo, start over and print.

## Its rules

These are proved, for every sheet that any changes can lead to, and any orders:

- **The sheet.** Every bay is on the route exactly once, under its own aisle, and every aisle is in
  one zone. That goes for a sheet that's loaded from storage too. The route takes the bays in the
  order of their line numbers.
- **Moves.** A move is refused just when it would put a bay outside its aisle, an aisle anywhere but
  under a zone, or a zone inside something. Any other move puts its branch where it was sent, and
  leaves the rest in order.
- **Drops.** A bay that's let go outside its aisle is refused, and so is an aisle outside every zone.
  An aisle or a zone that's let go inside another of its kind lands at that one's nearer end. A
  branch that's let go at its own level, ahead of another or last, lands right there. For a drop on
  the middle of a heading, only whether it's refused is proved, and not where it lands.
- **Reversing** an aisle reverses its bays and nothing else, and doing it twice restores the sheet
  exactly.
- **Making a change.** The change that's asked for is the one that's carried out, and it leaves the
  orders alone. It's skipped only if the tab first has to catch up with another tab's sheet or orders.
  A change that's refused, or that moves nothing, saves nothing and leaves Undo and Redo as they were.
  Any other passes the changed sheet on to be saved, and the old one to Undo.
- **Orders.** There are always 1 to 200, with different names, each of 1 to 24 cases. Saved orders
  are checked for that as they're read. Text that's taken gives one order for each line that isn't
  blank, in the same order, and no name with a tab in it.
- **A sheet's text.** If it's taken, every line that isn't blank counts. The bays that it names are
  picked in its order, under the zones that it gives. The other zones follow, and the other bays stay
  in their zones after those named, both in their present order.
- **Copying a sheet.** The list of a sheet's own zones and bays gives exactly that sheet, whichever
  it's applied to. That the list is written as text and read back unchanged is only tested.
- **Apply and Start over.** In a tab that's up to date, Apply takes the text's orders and leaves the
  sheet, or takes the text's sheet and leaves the orders. Start over gives the original sheet and
  leaves the orders. Text that's refused leaves the sheet, the orders and Undo as they were.
- **Saving.** Nothing is saved without first checking for another tab's changes. Every save comes
  with a new step of Undo, or is itself an Undo or a Redo.
- **Totes.** Every case ordered lands in exactly one of its own order's totes, in the route's order,
  and nothing else does. Only an order's last tote holds fewer than six, and none is empty or holds
  more.
- **Distances.** A walk goes from the dock to each ordered bay's fixed place, once, and back, by
  aisles and cross lanes. No way between two stops that keeps to those is shorter, and an order's
  metres are the sum of those ways.
- **Crushing.** Two bays stamp each other just when one's heavy case lies above the other's fragile
  case in some tote. An order's crushed figure, and a stamp's number, count each such fragile case
  once.
- **Totals** add up all the orders' figures, and the total crushed is 0 just when nothing is.
- **The list's ranking** has every order once, most crushed first, and ties as entered.
- **Suggestions.** The change that's offered leads to the sheet that it promises. That has a lower
  total crushed, or the same total and a shorter walk, and no single move or reversal does better.
  If any of them would help, one is offered.

The proofs stop at the browser and at the facts of the warehouse. These are only tested:

- Where the racks stand and what they hold.
- Which lines of text are blank, what the others mean, that good text is taken, and which line and
  reason a refusal gives. A thousand partial sheets are compared with the owner's rule done on paper,
  refusals included.
- That the page works out its totes, stamps, figures and ranking from the current sheet and all the
  orders, and "before" from the original sheet.
- Which place the pointer is over, which move a button or a key asks for, and that each control
  passes its change on. Up and Down are compared with cutting and pasting lines of shuffled sheets.
- That the keys move only the marked branch, that a moved branch comes into view, and that nothing
  else unfolds. Long random sessions are compared with what she has selected, framed and folded.
  Drops up onto a heading are tried on shuffled sheets, by mouse and finger.
- That text with tabs reads as it does with spaces, and that Ctrl+Z takes back Use the samples. That's
  the browser's own Undo, and Cmd+Z hasn't been tried on a Mac.
- That the right sheet and orders are written, that the page then shows them, that another tab's
  changes and damaged saves are noticed, that Apply is one step, and where Undo and Redo lead. Long
  mixed sessions are compared with a plain list of sheets and orders.
- Speed. test/speed.py times the built page with 200 full orders. Where it was written, a move took
  about 80 ms, and Suggest or applying a sheet's text about 200 ms. It hasn't been timed on a real
  phone.
- The replay, the wording, and all that's drawn. The page tests read back the outline, the stamps,
  the stacks, the figures and the printout, on shuffled sheets too, and the drawn walk. They also
  read the totes' numbers, and measure a refused line's mark and the longest stamp.

Most of the proofs say that an answer is right, and not that the code can't crash before giving one.
Checking a saved sheet, moving or reversing a branch, and working out the totals or a suggestion are
also proved never to crash. Reading the text in either editor isn't.

The proofs about making, saving and offering a change, in planner.stet and app.stet, rest on Stet's
experimental model of a page. They assume that reading the current sheet and orders, scoring them and
making the change all finish.

## What the owner has settled

- **Orders** are entered one to a line, as in `Corner shop: A1 A4 B1x3`. Bays are separated by spaces
  or commas, in capitals or not, and one that's named twice adds up. There are 1 to 200 orders, each
  of 1 to 24 cases. Names are trimmed, have 1 to 30 characters, and can't repeat exactly. Anything
  else is refused whole, at its first bad line, and her text stays.
- **Each tab inside a name becomes one space.** Names that differ in any other way, such as capitals,
  are different. Orders that were saved with tabs still open, and keep them until they're next applied.
- **A tote holds six cases,** which go in by the route's order. An order's totes share one walk, with
  one stop at each bay.
- **Stamps go by shared totes.** Two bays that share no tote don't stamp each other.
- **Figures** go by all the current orders. "Before" is the original sheet with those same orders.
- **The picker takes the shortest way into a reversed aisle,** which needn't be by its far end.
- **More than four orders** are listed, most crushed first, and ties as entered. An order stays chosen
  while its name exists, and otherwise the first entered is.
- **Applying different orders** is one step of Undo, and withdraws any suggestion. It never changes
  the sheet, and rearranging the sheet never changes the orders.
- **The keys move the selected branch,** or the line that she has since reached and framed with the
  keyboard. The outline doesn't unfold or scroll to a branch just because she moved it earlier.
- **An aisle that's dragged up onto the middle of a zone's heading** goes first in that zone, and so
  does a bay in its own aisle, wherever it started.
- **After any move,** the branch's own line is wholly in view in the outline, with whatever hid it
  unfolded. Other folds stay as they are, and so do the buttons.
- **Start over doesn't ask,** and resets only the sheet.
- **Ordinary browser storage will do.** It can lose the last minute if the browser is killed, or one
  of two saves that tabs make at the same instant.
- **A sheet's text** has a line for each zone, as in `Blue: A1 A2 A3 A4`, with its bays as they're
  picked, whatever is folded. Capitals, commas, spaces and blank lines are read as in orders. It gives
  exactly that sheet, whichever sheet it's applied to.
- **What she names comes first,** in her order and under the zones that she gives. Zones that she
  leaves out follow, and bays that she leaves out stay in their zones, after any named there. Both
  keep their present order.
- **Bays that she leaves out don't follow their aisle.** Text that would split an aisle is refused, with
  the aisle to name in full. On the original sheet `Green: C4` is taken, but `Blue: F4`, `Blue: A1 B1`
  and `Green: D4` aren't.
- **Applying a different sheet** is one step of Undo, is saved, and shows its effect as a move does.
  The same sheet is no step. Text that can't be used is refused as bad orders are.
- **Use the samples** can be taken back. One Ctrl+Z, or Cmd+Z, straight after it restores her text,
  and leaves the applied orders and the sheet alone.
- **A refused line** is brought into view and marked, in both editors.
- **An order's totes are numbered** as they're filled, if there are several.
- **Long stamps shrink** only on a narrow sheet.
- **With 200 full orders,** a move shows within a quarter of a second, and Suggest within two seconds.

## Where the brief was silent

- Weight bears down through the stack, so a heavy case crushes every fragile one below it. A case
  counts as crushed once, however much lands on it.
- The picker stops only at an order's bays.
- The line under the sheet gives the last move's own effect. It doesn't compare different orders.
- A name ends at its line's first colon, so two lines that ran together are refused. Its characters
  are counted as a reader sees them.
- Orders are the same if they have the same names and cases, line for line, however they were spelled.
  Edit orders writes each one's bays from A1 to F4, whatever the sheet.
- A sheet's text can't name a bay twice, and a zone is just `Blue`, `Green` or `Amber`. A line that a
  later one might have made good is judged last: `Blue: B2` is fine if aisle A then goes elsewhere.
- A refused line stays marked until she changes the text. The reason stays until the next Apply.
- A sheet is narrow in a window under 592 pixels wide, and beside the orders in one over 992, which
  a tablet on its side can be.
- An order that's chosen for being first stays chosen as any other does. A reload chooses the first.
- A zone is only a heading, and may be left empty.
- An aisle or a zone that's dropped inside another goes just before or after it, whichever is nearer.
  That goes by the lines of the unfolded sheet, and a tie goes before.
- A drop on the middle of a heading counts as one at the top of its branch after a drag up, and at
  the end after a drag down.
- A line stops being framed when she clicks or drags in the outline, even on a fold arrow. If Undo or
  a sheet's text puts the selected aisle in another zone, the outline follows it there.
- A reversal is brought into view as a move is. The page itself scrolls only if the window cuts off
  the end of the outline, and the line can't be shown otherwise.
- A folded branch shows how many stamps it hides. A printout has every line, whatever is folded.
- A saved sheet that breaks a rule gives way to the original, and damaged orders to the samples. The
  page says so, and keeps whichever is good. The next change to the damaged one sets its text aside,
  under the storage key `sheet.unread` or `orders.unread`.
- A change in another tab clears Undo. If a tab slept through it, the next change that's tried there
  only brings it up to date. If an editor is open, it says so, and keeps her text.

## The code

It's all in site/src.

| Part | Files |
|-|-|
| The warehouse | floor, goods |
| The rules | sheet, listing, sheet_text, order_book, walk, picking, advice |
| From controls to moves, and their words | branches, changes |
| Lemmas, and where a drop lands | proofs/sheet, proofs/listing, proofs/changes, proofs/picking |
| The state | planner, replay |
| The views | app, outline, outline_rows, outline_drop, outline_keys, outline_scroll, printout, move_bar, commands, orders, order_list, editor, tote_art, goods_art, floor_plan |

It uses Stet's look, tree_view with its movable, data_table, dialog, undo, menus, tooltips, shortcuts
and icons. It leaves out sortable, which is for flat lists, and toasts, since the last change's effect
should stay on the sheet to be read. It also leaves out code_view's CodeField, which keeps Tab until
Escape is pressed. In a dialog that closes it, so the keys could never reach Apply.

The outline adds to movable in three places. outline_keys chooses the branch that the keys move,
outline_drop offers the one drop that movable doesn't, and outline_scroll shows a moved line. They go
by the tree's class names, so run the outline's tests after a change of toolchain.
