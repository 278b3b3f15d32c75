# Pick Route Outline

The order in which a picker walks is the order in which things land in the tote, so a bad route puts
tins on top of crackers. This page is for the supervisor who sets that route. It shows the route as
a numbered sheet of zones, aisles and bays. As you rearrange the sheet, the orders restack in their
totes, and you see what's crushed and how far the picker walks, before and now.

## Starting it

The page is written in Stet, and needs Node 22.15 or later to serve it.

    stet run --watch

Then open the address that this prints. The page has no server of its own, and keeps your sheet and
orders in the browser's storage. It has only been tried in Chromium, and Stet's pages are
experimental.

It opens with four sample orders, of which the original sheet crushes 7 cases in 494 m. There's a
sheet that crushes none in 476 m.

## An example

1. Press **Edit orders**, replace the text with these lines, and press **Apply**. `A1x2` means two
   cases from bay A1.

       Deli: A1x2 B1x2
       Kiosk: A1 F2
       Bakery: C1x2 C4

2. Read the totals at the top, which compare the original sheet with yours. They say `5 → 5` crushed
   and `176 → 176 m` walked. The crackers in A1 are stamped "3 crushed by B1 F2".
3. Click **Aisle B** and press **Up**, so that the tins are picked before the crackers. Under the
   sheet it says "Moved aisle B to line 1.1, in Blue zone. 2 fewer crushed, same distance."
4. Read the totals again. They say `5 → 3` crushed and `176 → 176 m` walked. Deli's box says
   `2 → 0`, and the crackers are now only "Crushed by F2".

## The controls

- **Drag** a zone, an aisle or a bay to move it, or select it and press **Up** or **Down**. Alt,
  Shift and an arrow move it among its siblings. On a touch screen, rest a finger on a line to lift
  it.
- **Reverse** has an aisle picked from its far end, and **To zone** shifts it into another zone.
- **Suggest** offers a move that helps, and **Do it** makes that move.
- **Edit orders** and **Sheet as text** open the orders or the sheet as text, to copy out or paste
  over. On a phone, the second is the pencil on the clipboard. Escape is the same as Cancel.
- **Choose an order** to see its walk on the floor plan, and press **Walk it** to watch its totes
  fill. In the list of orders, the arrow keys choose.
- The other buttons on the clipboard fold the bays away, undo, redo, start over and print.

## The rules

What follows the word *Proved* in a rule is proved, for every sheet and any orders. The rest is only
tested, except where it says otherwise.

### What must always hold

- *Proved.* Every bay is on the route exactly once, under its own aisle, and every aisle is in one
  zone. That goes for a sheet that's loaded from storage too. The route takes the bays in the order
  of their line numbers.
- *Proved.* A move is refused just when it would put a bay outside its aisle, an aisle anywhere but
  under a zone, or a zone inside something. A move or a text that's refused leaves the sheet, the
  orders, Undo and Redo as they were.
- *Proved.* Distances come from where the racks really stand. A walk goes from the dock to each
  ordered bay once, and back, by aisles and cross lanes, and stops nowhere else. Each leg is the
  shortest such way, so the picker needn't enter a reversed aisle by its far end. An order's metres
  are the sum of its legs.
- *Proved.* Reversing an aisle reverses its bays and nothing else, and doing it twice restores the
  sheet exactly.
- *Proved.* A move, a sheet's text or Start over never changes the orders, and applying orders never
  changes the sheet.

### Totes and figures

- *Proved.* Every case ordered lands in exactly one of its own order's totes, in the route's order,
  and nothing else does. A tote holds six cases. Only an order's last tote holds fewer, and none is
  empty.
- *Proved.* A heavy case crushes every fragile one below it in its tote, and two bays stamp each
  other just when that happens between their cases. An order's crushed figure, and a stamp's number,
  count each crushed case once, however much lands on it.
- *Proved.* The totals add up all the orders' figures, and the total crushed is 0 just when nothing
  is.
- The figures go by all the current orders, and "before" is the original sheet with those same
  orders. The line under the sheet gives the last change's own effect, and doesn't compare different
  orders.
- An order's totes share one walk. If there are several, they're numbered as they're filled.
- More than four orders are shown as a list. *Proved:* its ranking has every order once, most
  crushed first, and ties as entered.
- An order stays chosen while its name exists, however it came to be chosen. Otherwise, and after a
  reload, the first entered is chosen.

### Moves and drops

- *Proved.* A move that isn't refused puts its branch where it was sent, and leaves the rest in
  order. The change that's asked for is the one that's made, unless the tab first has to catch up
  with another.
- A zone is only a heading, and may be left empty.
- *Proved.* A branch that's let go at its own level lands right there. An aisle or a zone that's let
  go inside another of its kind lands just before or after that one, whichever is nearer. That goes
  by the lines of the unfolded sheet, and a tie goes before. A bay that's let go outside its aisle
  is refused, and so is an aisle outside every zone.
- A drop on the middle of a heading counts as one at the top of its branch after a drag up, and at
  the end after a drag down. So an aisle that's dragged up onto a zone's heading goes first there,
  and so does a bay in its own aisle, wherever it started. Only whether such a drop is refused is
  proved.
- The keys move the selected branch, or the line that you've since reached and framed with the
  keyboard. A line stops being framed when you click or drag in the outline, even on a fold arrow.
- *Proved.* A suggestion leads to the sheet that it promises. That has fewer crushed, or as many and
  a shorter walk, and no single move or reversal does better. If any of them would help, one is
  offered. It's withdrawn when the sheet or the orders change.

### Folding, scrolling and printing

- After a move or a reversal, the branch's own line is wholly in view, with whatever hid it
  unfolded. The other folds and the buttons stay as they are. The page itself scrolls only if the
  window cuts off the end of the outline, and the line can't be shown otherwise.
- If Undo or a sheet's text puts the selected aisle in another zone, the outline follows it there.
  It doesn't unfold or scroll to a branch just because you moved that earlier.
- A folded branch shows how many stamps it hides. A printout has every line, whatever is folded.
- Long stamps shrink only on a narrow sheet. The sheet is narrow in a window under 592 pixels wide,
  and beside the orders in one over 992, which a tablet on its side can be.

### Text in either editor

- Each line has a name, a colon and some bays. The bays are separated by spaces or commas, in
  capitals or not. The name ends at the first colon, so two lines that ran together are refused.
- Blank lines are skipped. *Proved:* if a text is taken, each of its other lines counts, in turn,
  and Apply gives the page just those orders or that sheet, in a tab that's up to date.
- Text that breaks a rule is refused whole, at its first bad line, and stays in the editor. That
  line is brought into view, and marked until you change the text. The reason stays until the next
  Apply.

### The orders' text

- Each line is an order, as in `Corner shop: A1 A4 B1x3`. A bay that's named twice adds up.
- *Proved.* There are always 1 to 200 orders, each of 1 to 24 cases, and no name repeats exactly.
  Saved orders are checked for that as they're read.
- A name is trimmed, and has 1 to 30 characters as a reader counts them. Each tab inside it becomes
  one space, and it's proved that no entered name keeps one. Names that differ in any other way,
  such as capitals, are different. Orders that were saved with tabs still open, and keep them until
  they're next applied.
- Orders are the same if they have the same names and cases, line for line, however they were
  spelled. Edit orders writes each one's bays from A1 to F4, whatever the sheet.
- **Use the samples** only fills in the text. One Ctrl+Z, or Cmd+Z, straight after it brings your
  text back, and leaves the applied orders and the sheet alone.

### A sheet's text

- Each line is a zone with its bays as they're picked, as in `Blue: A1 A2 A3 A4`. A zone is just
  `Blue`, `Green` or `Amber`, in capitals or not. No zone or bay can be named twice.
- *Proved.* What you name comes first, in your order and under the zones that you give. The zones
  that you leave out follow, and the bays that you leave out stay in their zones, after any named
  there. Both keep their present order.
- Text that would split an aisle is refused, with the aisle to name in full. On the original sheet
  `Green: C4` is taken, but `Blue: F4`, `Blue: A1 B1` and `Green: D4` aren't. A line that a later
  one might make good is judged last, so `Blue: B2` is fine if aisle A then goes elsewhere.
- The text that the editor opens with has every bay, whatever is folded, and gives exactly that
  sheet, whichever sheet it's applied to. That's proved of the list of zones and bays, but writing
  the list as text and reading it back are only tested.

### Undo and saving

- A move, a reversal, Apply or Start over that changes something is one step of Undo, and is saved.
  One that changes nothing saves nothing, and leaves Undo and Redo alone. *Proved:* moves and
  reversals keep to that, up to handing the sheet to storage, and every save comes with a new step
  of Undo, or is itself an Undo or a Redo.
- Start over doesn't ask first. *Proved:* it gives the original sheet, in a tab that's up to date.
- A change in another tab shows here and clears Undo. If an editor is open, it says so, and keeps
  your text. If a tab slept through the change, the next one that's tried there only brings it up to
  date. *Proved:* nothing is saved without first checking for another tab's changes.
- A saved sheet that breaks a rule gives way to the original, and damaged orders to the samples. The
  page says so, and keeps whichever is good. The next change to the damaged one sets its text aside,
  under the storage key `sheet.unread` or `orders.unread`.
- The browser's storage can lose the last minute if the browser is killed, or one of two saves that
  tabs make at the same instant.

### Speed

- With 200 full orders, a move shows within a quarter of a second, and Suggest within two seconds.

## What's proved and what's only tested

    stet prove
    stet test --scripts

The page tests need Chromium, and test/speed.py needs Python too.

The proofs stop at the browser and at the facts of the warehouse. So even for a rule that's marked
as proved, these parts are only tested:

- **The warehouse.** Tests check where the racks stand and what they hold.
- **Reading text.** Tests check which lines are blank, what the others mean, that good text is
  taken, and which line and reason a refusal gives. A thousand partial sheets are compared with the
  rule done on paper, refusals included.
- **The controls.** Tests check which place the pointer is over, which move a button or a key asks
  for, and that each control passes its change on. Up and Down are compared with cutting and pasting
  lines of shuffled sheets, and drops onto a heading are tried on those by mouse and finger. Long
  random sessions are compared with a model of what's selected, framed and folded.
- **Storage and Undo.** Tests check that the right sheet and orders are written and shown, that
  another tab's changes and damaged saves are noticed, that Apply is one step, and where Undo and
  Redo lead. Long mixed sessions are compared with a plain list of sheets and orders.
- **What's drawn.** Tests check that the page works from the current sheet and all the orders. They
  read back the outline, the stamps, the stacks, the figures, the walk, its replay and the printout,
  and they follow the example above.

Most of the proofs say that an answer is right, and not that the code can't crash before giving one.
Checking a saved sheet, moving or reversing a branch, and working out the totals or a suggestion are
also proved never to crash. Reading the text in either editor isn't.

The proofs about making, saving and offering a change, in planner.stet and app.stet, rest on Stet's
experimental model of a page. They assume that reading the current sheet and orders, scoring them
and making the change all finish.

test/speed.py times the built page. Where it was written, a move took about 80 ms, and Suggest or
applying a sheet's text about 200 ms. The page hasn't been timed on a real phone, and Cmd+Z hasn't
been tried on a Mac.

## The code

It's all in site/src. A file's styles and tests are beside it, under the same name. The long
sessions that mix drags, keys and folds are in outline.tests.

| Part | Files |
|-|-|
| The warehouse | floor, goods |
| The rules | sheet, walk, picking, advice |
| Orders and sheets as text | text_lines, order_book, sheet_text, listing |
| From controls to moves, and their words | branches, changes |
| Lemmas, and where a drop lands | proofs/sheet, proofs/listing, proofs/changes, proofs/picking |
| The state | planner, replay |
| The page and its editor | app, editor |
| The clipboard | outline, outline_rows, move_bar, commands, printout |
| How the outline behaves | branch_tree, outline_drop, outline_keys, outline_folds, outline_scroll |
| The results | orders, order_list, figures, tote_art, goods_art, floor_plan |
| What the tests share | helpers.tests, outline_helpers.tests |

Spec functions, and the slow models in the tests, repeat some of the code on purpose. Keep them
apart from it, or one slip would change both.

The page uses Stet's look, tree_view with its movable, data_table, dialog, undo, menus, tooltips,
shortcuts and icons. It leaves out sortable, which is for flat lists, and toasts, since the last
change's effect should stay on the sheet to be read. It also leaves out code_view's CodeField, which
keeps Tab until Escape is pressed. Escape closes a dialog, so the keys could never reach Apply.

The outline works round movable in four ways. branch_tree stops it from following a row that was
dragged earlier, outline_keys chooses the branch that the keys move, outline_drop handles drops on a
heading, and outline_scroll shows a moved line. Only branch_tree.stet and branch_tree.css go by the
tree's ids and class names. After a change of toolchain, run the outline's tests, and look there
first if one fails.
