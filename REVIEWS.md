# Reviews

## 2027-01-08, at cba97b4

One small bug. No wrong figure, broken sheet, panic or slow case was found.

### Bug: the last bay or aisle can't be dragged up onto its own heading

- **Input.** On the original sheet, drag aisle B up and let go on the middle of the Blue zone heading,
  anywhere from 30% to 70% of the way down that line.
- **Right answer.** Blue has B and then A, and the totals read 7 → 7 and 494 → 530 m. README.md says
  "A drop on the middle of a heading counts as one at the top of its branch after a drag up". Aisle D,
  let go on the same spot, does go to line 1.1.
- **What it did.** Nothing. No place is shown during the drag, the sheet is unchanged, and the line
  under it keeps its last message.
- **Also seen** with D onto Green, F onto Amber, A4 onto aisle A and C4 onto aisle C, though A3 onto
  aisle A works. It happens with a finger too, and with the bays folded away. The bottom edge of the
  heading works.

### For the owner to decide

README.md gives each of these, so they aren't counted as bugs.

- **Short texts are often refused.** The ticket says that she needn't type it all, but on the original
  sheet `Blue: B1`, `Green: D4` and `Blue: F4` are refused for splitting an aisle. This is the open
  question at the top of README.md.
- **Escape drops what she's typed in an editor,** without asking. Opening it again doesn't bring it back.
- **Replaced orders or a replaced sheet live only in Undo.** A reload clears that, and so does any
  change in another tab: reversing an aisle there left no way back to the orders just replaced here.
- **A zone that's dragged up onto the middle of an empty zone's heading lands after it.** Apply
  `Blue:` / `Green: A1 A2 A3 A4 B1 B2 B3 B4`, and drag Green onto Blue: "That’s where it already is."
  The same drag on the original sheet puts Green first.

### What was tried

All on the built page, in Chromium.

- The ticket's eight cases, in their main points. Refused lines on a phone, upright and on its side,
  a tablet and a laptop. The longest stamps on a phone and in the print layout.
- About 880 random drags, keys, buttons, whole and partial sheet texts, new orders (1 to 200),
  suggestions, Undo, Redo, Start over and reloads. After each, the outline, stamps, stacks, figures and
  ranking agreed with a model written apart. No single move beat a suggestion.
- Five branches, each dropped on the top, middle and bottom of 17 lines.
- Odd text: `__proto__`, markup, emoji, right-to-left and look-alike names, a byte order mark, CRLF,
  tabs, 5,000 lines, and a line of 100,000 bays.
- Two tabs with an editor open, damaged saves, full storage, the undo keys inside an editor, and
  changing the orders during a walk.
- 200 full orders, where a move took under 0.2 s and Suggest about 0.25 s.

## 2027-01-08, second review, at f37a41c

One more small bug. The first review's is still there. No wrong figure, broken sheet or panic was found.

### Bug: the keys can move a branch that was dragged earlier, in place of the selected one

- **Input.** On the original sheet, drag A1 to just below A2. Click aisle B and press Up. Click aisle C,
  press Ctrl+Z, and then press Alt+Shift+Down.
- **Right answer.** Aisle C moves to line 2.2, and the walk is 42 m longer. README.md says that those
  keys move the branch that's selected. C is the only line that's highlighted, the bar says "Aisle C",
  and nothing marks A1. C does move if A1 was first moved by the Down button, and not dragged.
- **What it did.** It left C alone, and moved A1: "Moved bay A1 to line 1.1.3." Aisle A is then
  A2 A3 A1 A4. Undo takes that back.
- **Also seen** after moving A1 by the keys, after Redo, after Up alone, and after applying a sheet's
  text. Each time, a later change had shifted the line that was last dragged or moved by the keys.
- **It shows without the keys too.** After the same drag:
  - Fold the bays away, click Blue zone and press Down. Aisle A unfolds by itself.
  - In a 1366 × 768 window, scroll down, click aisle F, and press Undo and Redo. The outline jumps back
    up to A1, and F is out of view.

### For the owner to decide

- **Up and Down can move the selected branch out of view.** Click Blue zone and press Down, once on a
  phone or twice at 1366 × 768. The outline doesn't scroll after it.
- **A sheet's text is also good as orders.** Pasted into Edit orders by mistake, it replaces the day's
  orders with three named Blue, Green and Amber. Only Undo has the old ones.
- **"Use the samples" drops what she's typed,** without asking, and Ctrl+Z doesn't bring it back.
- **A double click on Suggest makes the move,** before she can read it.
- **Two orders can look the same.** `Deli One` with a space and with a tab are taken as different
  names, though README.md says that a tab counts as a space.

### What was tried

All on the built page, in Chromium, and mostly where the first review didn't look.

- Which line the keys act on after clicks, drags, buttons, racks, Undo and text. All four Alt+Shift arrows.
- Drops with the bays folded, on empty zones, at five places across a line by mouse and finger, and
  outside the sheet. Undo, Escape and another tab's change in the middle of a drag.
- Copying and pasting a sheet by the real clipboard. Typing at the end of 120 orders, and choosing among
  them as they're ranked again. Control characters and odd spaces in orders, each followed by a reload.
- Storage that's blocked or cleared, a frozen tab, and Back to a page that another tab had changed.
  After 1,200 moves, Undo went back 1,000.
- Real PDFs. Letter and A4 take one page, and A5 and landscape two, also with an editor open.
- 17 widths from 320 to 1920 pixels with 200 long names, large type, dark mode and forced colors.
- A three-tote walk, frame by frame. Each case landed as the picker reached its bay.
