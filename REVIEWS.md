# Reviews

## 2027-01-08, at cba97b4

One small bug. No wrong figure, broken sheet, panic or slow case was found.

### Bug: the last bay or aisle can't be dragged up onto its own heading

- **Input.** On the original sheet, drag aisle B up and let go on the middle of the Blue zone heading,
  anywhere from 30% to 70% of the way down that line.
- **Right answer.** Blue has B and then A, and the totals read 7 → 7 and 494 → 530 m. README.md says
  "A drop on the middle of a heading counts as one at the top of its branch after a drag up". Aisle D,
  let go on the same spot, does go to line 1.1.
- **What it did.** Nothing. No place is shown during the drag, the sheet is unchanged, and the line
  under it keeps its last message.
- **Also seen** with D onto Green, F onto Amber, A4 onto aisle A and C4 onto aisle C, though A3 onto
  aisle A works. It happens with a finger too, and with the bays folded away. The bottom edge of the
  heading works.

### For the owner to decide

README.md gives each of these, so they aren't counted as bugs.

- **Short texts are often refused.** The ticket says that she needn't type it all, but on the original
  sheet `Blue: B1`, `Green: D4` and `Blue: F4` are refused for splitting an aisle. This is the open
  question at the top of README.md.
- **Escape drops what she's typed in an editor,** without asking. Opening it again doesn't bring it back.
- **Replaced orders or a replaced sheet live only in Undo.** A reload clears that, and so does any
  change in another tab: reversing an aisle there left no way back to the orders just replaced here.
- **A zone that's dragged up onto the middle of an empty zone's heading lands after it.** Apply
  `Blue:` / `Green: A1 A2 A3 A4 B1 B2 B3 B4`, and drag Green onto Blue: "That’s where it already is."
  The same drag on the original sheet puts Green first.

### What was tried

All on the built page, in Chromium.

- The ticket's eight cases, in their main points. Refused lines on a phone, upright and on its side,
  a tablet and a laptop. The longest stamps on a phone and in the print layout.
- About 880 random drags, keys, buttons, whole and partial sheet texts, new orders (1 to 200),
  suggestions, Undo, Redo, Start over and reloads. After each, the outline, stamps, stacks, figures and
  ranking agreed with a model written apart. No single move beat a suggestion.
- Five branches, each dropped on the top, middle and bottom of 17 lines.
- Odd text: `__proto__`, markup, emoji, right-to-left and look-alike names, a byte order mark, CRLF,
  tabs, 5,000 lines, and a line of 100,000 bays.
- Two tabs with an editor open, damaged saves, full storage, the undo keys inside an editor, and
  changing the orders during a walk.
- 200 full orders, where a move took under 0.2 s and Suggest about 0.25 s.
