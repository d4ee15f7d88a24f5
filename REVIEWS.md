# Reviews

## 2027-01-09, at 49a2183

The built page was played in Chromium, by keys, mouse and emulated touch. No real phone was used.

### Bug: the second half of a double press can land on Hint, and cost a star

**Input.** With nothing saved, open floor 1 on a 390 × 750 touch screen. Open "Choose a job", and
double-tap the stars on floor 7's row, at (333, 337), with a quarter of a second between the taps.

**Right answer.** Floor 7 opens, with no hint. The player never saw the Hint button there, and
README.md gives a star for using no hints.

**What it did.** Floor 7 opened, and was saved with no moves and `"had_hint":true`. The same
happened at 412 × 840, tapping at (344, 351).

It happens in two other ways:

- **Closing a dialog.** At 1280 × 800, on floor 1, press `3 a`, Right five times, `, [` and Up three
  times. Open How to play or "Choose a job", and double-click outside it at (661, 762), where the
  dimmed Hint button is. Press Up to deliver. That should earn three stars, and it earned two,
  without "No hints". Getting the star back means carrying the word again from the start.
- **Pressing a word in a ladder,** which the ticket says never counts as a hint. At 390 × 750, on
  floor 6, mark 3 and 5, put the yardstick away, and press Show the way. Press PLATTER, PLOTTER and
  PLOTTED there. Scroll down 600 px, and double-tap PLOTTER in the way, at (328, 86). The word should
  just change to PLOTTER, as it does with one tap. It changed, and then Zoe gave a hint: "Slide it
  up. The next word we'll want is BLOTTER." Here Show the way had already cost the star.

### For the owner to decide

Each of these was seen, and none is counted as a bug.

- **An odd job's journey can be dropped without warning, to make room for empty ones.** Make a change
  in small job 1. Then make one change and undo it in each of small jobs 2 to 21. Job 1's journey is
  gone, and the twenty that are kept have no moves.
- **Start over and then a reload loses the journey,** and Start over doesn't ask first.
- **A damaged saved game starts afresh, and nothing says so.** One bad part is enough, such as a
  latest floor of 44. The old text is kept in storage, but a player can't get it back from the page.
- **Pressing a word that differs in more than one letter is refused,** though the ticket says "any
  word". That agrees with SPEC.md, and is README.md's open question.
- **A locked word's refusal can be out of sight.** At 667 × 330, bend BEACH at the A, bring out the
  yardstick and put it away, and scroll down to tap a locked word. Zoe's reason is above the screen.
- **`[` and `]` do nothing when they're typed with Option,** as they have to be on a German Mac
  keyboard. This was only emulated. AltGr works.

### What else was tried, with nothing found

- 4,050 random steps, in two tabs, against a separately written model: slides, swings, typed and
  listed changes, presses in both ladders, Undo, Start over, the yardstick, the nearest words, Show
  the way and reloads. That tried the proved rules for moves and nearest words in the built page.
- All twelve floors and 539 odd jobs, against a separate search. Every par agreed, and no starting
  word could pass. The slowest opened in 4.4 s. Following the hints delivered every floor, and about
  a hundred of the odd jobs, at par.
- A journey of 5,012 moves and its replay, a delivery by dragging, full storage, odd addresses, going
  offline, a frozen tab, Back after another tab's hint, and keys while a dialog is open.

## 2027-01-09, a second review, at 11dd49a

This looked where the first didn't: windows between a phone and a desktop, and what lies under a
finger. The built page was played in Chromium, by keys, mouse and emulated touch. No real phone or
tablet was used. The code hasn't changed since the review above, whose bug wasn't tried again.

### Bug: in a half-screen window, Hint and Slide left can't be clicked

**Input.** Open floor 1 in a window whose page is 640 × 590, which is about half of a 1280 × 720
screen. Try to click Hint, or the left arrow.

**Right answer.** All seven buttons under the hallway are in sight and can be pressed, as they are
at 320 × 568 and at 1280 × 800. README.md gives the arrow buttons as a way to slide, and Hint has no
shortcut.

**What it did.** Slide left was wholly off the left edge, and scrolling didn't bring it back. Hint's
bulb was drawn in the side panel, and clicking it, at (287, 552), did nothing. Other ordinary sizes
lose most of one button or both:

| Page | Such as | Slide left's clickable width | Hint's |
|-|-|-|-|
| 640 × 590 | Half of a 1280 × 720 screen | 0 of 44 px | 0 of 44 px |
| 683 × 650 | Half of a 1366 × 768 screen | 13 of 44 px | 12 of 44 px |
| 800 × 600 | A small window | 2 of 44 px | 32 of 74 px |
| 834 × 1112, touch | An upright tablet | 10 of 44 px | 45 of 79 px |

### Bug: a tap on Alf's round button can swing Zoe

**Input.** With nothing saved, open floor 1 on a 390 × 750 touch screen. Change to BEACH, and slide
right five times, which is where Alf says to press a round button. Two squares below the A are a
green button for Alf and an orange one for Zoe. Tap the green one at (286, 347). That's under 4 px
from its middle, inside its arrow, and off the orange one.

**Right answer.** Alf's end swings counterclockwise around the A, as it does for a tap at the very
middle. That's the button that was pressed.

**What it did.** Zoe's end swung clockwise, and that move was saved. About a fifth of the green
button that shows belongs to Zoe's in this way. With a mouse at 1280 × 800 it's about 6%, as at
(644, 661). Undo takes the swing back, and it costs no star.

### For the owner to decide

Each of these was seen, and neither is counted as a bug.

- **On floor 1, Alf can ask for a word that isn't there.** Change BENCH to BUNCH. He says "Pick a
  word that adds a hinge", while "Add a hinge" says "None from this word", and he doesn't suggest
  Undo. The ticket removed a like disagreement for BEACH.
- **A round button can cover a square of a folded yardstick,** so that square can't be pressed in the
  hallway. With every inner square marked, random moves led to that on nine of the twelve floors.
  The row of marks beside the hallway isn't covered. It wasn't seen with a word.

### What else was tried, with nothing found

- About 2,100 random positions on a phone, on all twelve floors, with the word and the yardstick. No
  round button hid another's middle, and each of 221 touch drags of a mover made the swing aimed at.
- The delivery screen and both dialogs at twelve sizes, from 568 × 260 up. Every control could be
  reached.
- Storage blocked by the browser, storage cleared by another tab during play, and six quick changes
  of job followed by going Back to the first.
- Keys after the focused button is disabled, Enter held down, Caps Lock, Ctrl+Z on a Russian layout,
  digits and signs that need Shift, the browser's own shortcuts, and a look at forced colors.
