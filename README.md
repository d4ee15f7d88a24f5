# Carry the Word Ladder

This is a word puzzle that you play in a web page. Two movers, Alf and Zoe, have to carry a word
along a crooked hallway and up the stairs, and the word only bends at its vowels. It will never go
as it's spelled, so you change it a letter at a time, into words that have hinges in other places.

There are twelve floors, from BENCH to LADDER. There are also odd jobs, whose hallways are generated
and solved in the browser. The button at the top of the page lets you choose any of them.

## Start the game

The game is written in Stet, whose pages are experimental, and it has only been tried in Chromium.
You need `stet`, and Node 22.15 or later. Run this in the project's folder, and then open
http://127.0.0.1:8080.

    stet run --watch

## Deliver your first word

A new game opens on floor 1, where BENCH has to go up the stairs. Alf holds the first letter, and
Zoe holds the last.

1. Press the right arrow five times. The N is now under the stairs, but a consonant won't bend.
2. Press `3` to pick the third letter, and type `a`. The word is now BEACH, with a hinge in its
   middle.
3. Press `,` to swing Zoe's end around the A, into the stairwell.
4. Press `[` to swing Alf's end in behind it.
5. Press the up arrow four times.

Each delivery ends with a replay, beside the list of words that it took. This one earns all
three stars, and its receipt says:

    They ordered BENCH. They signed for BEACH.
    1 change · par 1 · 12 moves

## How to play

The word lies with one letter in each square, and it's delivered when every letter is on the stairs.
You have three kinds of move.

- **A slide** moves the whole word one square, in the shape that it has.
- **A swing** turns one end a quarter turn around a hinge. The hinges are the vowels A, E, I, O and
  U, except at either end of the word. A swing can pass over furniture and over the rest of the
  word, but it can't land on them or pass through a wall.
- **A change** replaces one letter, to make another of the game's words. A bent vowel can become
  another vowel, but not a consonant.

Par is the fewest changes that will do, and changes that you undo don't count. You get one star for
delivering the word, one for doing it at par, and one for using no hints.

If you're stuck, Hint names the next move, and Do it makes that move. Measure up lends you a folding
yardstick, with which you can find out for free which hinges a corner needs.

| To | With a pointer | With keys |
|-|-|-|
| Slide | Drag a letter, or use the arrow buttons | The arrows |
| Swing an end | Drag a mover, or press a round button | Pick a vowel with 1 to 7. Then `[` and `]` swing Alf, and `,` and `.` swing Zoe |
| Change a letter | Choose a word from the list | Pick the letter, and type another |
| Change to a word in a ladder | Press it, in the shown way or in Your ladder | Reach it with Tab, and press Enter or Space |
| Take back a move | Press Undo | Ctrl+Z or ⌘Z |
| Try hinges on a yardstick | Measure up, and Put it away | `=`, and Escape |
| Mark a hinge on it | Press its square, in the hallway or beside it | Pick the square with 1 to 7, and press `/` |

## The rules in detail

You don't need these to start playing. They settle what the brief, SPEC.md, left open.

### Words and swings

- There are about 5,000 built-in words, of five to seven letters. The list was written for this game
  and keeps only words that join a long ladder, so many real words aren't in it.
- Only the middle of each letter has to keep out of the walls in a swing. So a tile can be drawn
  over a wall, and the movers take up no room.

### Hints and starting over

- Start over doesn't ask first. Undo takes it back, but not after a move, a reload or a change of
  job.
- Start over forgets the hints, so three stars can be earned from memory. Taking it back with Undo
  remembers them again, and a hint never counts against a delivery that came before it.
- On floor 1, Alf says to pick a word that adds a hinge only when one is listed, and otherwise
  suggests Undo.

### Measuring up

- Until delivery, Measure up lays a yardstick on the word's squares. It comes out with the earlier
  marks, and one wherever the word is bent. Any square but the two ends can be marked as a hinge,
  and unmarked unless the yardstick is bent there.
- It slides and swings just as a word with those hinges would. On the stairs a mover says that it
  would go, but nothing is delivered.
- While it's out, Undo takes back its moves and markings, and never the journey's. Spelling changes,
  Hint and Start over are off. A hint that was showing comes back afterward, and one that was still
  being worked out is dropped, at no cost.
- Put it away, Escape, a change of job or another tab's changing the journey returns to the word,
  and ends any drag. Another tab's hint doesn't.
- Marks last through moves, Undo and Start over. Clear marks, a delivery, a change of job and a
  reload remove them. They aren't saved, or shared between tabs.
- The nearest words are those with a vowel at every mark that take the fewest changes, each allowed
  as the real word lies. The first three are named, alphabetically. If a straightened word would
  need fewer changes, or only it could get there, that number is given too, whether or not there's
  room to straighten it.
- Show the way lists the alphabetically first of the shortest ladders to any of them, and counts as
  a hint in every way. Nothing else about measuring changes the journey, its Undo or its stars.
- That ladder stays up while the word follows it or slides, and undoing a slide counts as sliding.
  It goes at any other change to the word or the marks, and whenever Start over forgets its hint.

### Pressing a word in a ladder

- Until delivery, pressing a word in the shown way or in Your ladder changes to it, where the word
  lies. It never moves a letter off its square, and never counts as a hint.
- It's a spelling change like any other, so it's off while the yardstick is out, and the shown way
  stays or goes as above. Going back to an earlier word isn't an Undo, and adds to the count.
- If the word differs in more than one letter, or would put a consonant in a bend, a mover says so,
  and nothing changes, since one press is at most one change. The page scrolls to the mover if
  they're out of sight.
- Pressing the word that's being carried does nothing, wherever it's listed.
- After delivery, pressing a word goes to that point in the replay. The nearest words are plain
  text.

### Buttons

- A press on any part of a round button that shows makes that button's swing. So does one that just
  misses it, unless that's on another button, a letter or a mover.
- The second half of a double press never asks for a hint or follows one, unless the first half was
  on that same button. That's a press of Hint, Do it or Show the way that begins within half a
  second and 40 px of a press on anything else. Quick presses on one control all count.
- At every width from 320 px up, the seven buttons under the hallway are whole, uncovered and at
  least 44 px each way. In a window under about 300 px high, they may have to be scrolled to.

### Addresses

- An address that names no job reopens the latest one, and changes to that job's own.
- An odd job's address always gives the same hallway, so you can send it to a friend.

### Saving, and several tabs

- The browser keeps each floor's best stars and its journey, and the journeys of twenty odd jobs. A
  job that has had no move or hint takes no room.
- Playing a twenty-first odd job drops the journey of the one that was opened or played longest ago,
  finished or not, and nothing says so.
- If the browser's storage is full, the page says that it couldn't save.
- Tabs that have the same job open share one journey, and its hints. A tab that slept through
  another's moves catches up with them in place of making its own.
- The browser has no lock, so of two saves within a few milliseconds, one may be lost.

### A damaged saved game

- A saved game's parts are the latest job, each job's journey and each floor's stars. One that can't
  be read is dropped, and the rest are kept. A message above the hallway says so, until it's
  dismissed or the page is reloaded.
- Nothing is guessed. A journey with one unreadable move is dropped whole, with its hint. So are
  stars outside 0 to 3, stars for no floor, and two different counts for one floor. Without its
  latest job, the game reopens the last journey that it has, or else floor 1.
- The parts can only be told apart while the text is a JSON object. If it's cut short or a bracket
  is lost, the game starts afresh. If the stars or the journeys aren't a list, all of those go.
- Damage that leaves a readable game can't be seen, so there's no message for a part that's missing
  or has another allowed value. Nor is there for a readable journey with a move that the rules
  refuse, which resumes up to that move.
- The old text is kept in the browser's storage, under `carry-the-word-ladder.unread`, and any later
  one with a number after that. The page can't bring it back. If there's no room for that copy,
  nothing is saved, and the page says so.
- A tab that was open before the damage puts back the lost parts as it last read them.

## Known limits

- Odd jobs whose moves were all undone still count among the twenty, and can push out a journey that
  has moves.
- On a phone's side, the refusal of a locked word in the list of changes can be above the screen.
- `[` and `]` do nothing with Alt or Option held, which some keyboards need to type them.
- A round button can cover a square of a folded yardstick. The row of marks still works.

## What's proved

A proof covers every input. These are proved of the game's rules, in site/src/rules. That the page
asks them the right question, and draws and stores their answer, is only tested. The proofs don't
rule out a panic.

- **The word bends only at a vowel,** which is A, E, I, O or U. In every position of a journey, the
  word is a built-in one, each letter is beside the next, and each consonant is in line with its
  neighbors. No letter rests on a wall, on furniture or on another letter.
- **A bent vowel can't be replaced by a consonant,** and any other one-letter change to a built-in
  word is allowed.
- **Every spelling change alters exactly one letter,** gives the word that was asked for, and moves
  no letter. Sliding and swinging alter none. The list of words runs from the starting word to the
  present one, a letter at a time, and ties each word to the move that made it.
- **A slide moves every letter one square its way, and keeps the word's shape.**
- **A swing turns one end a quarter turn, and changes only the bend at its own hinge.**
- **A slide, or a swing at a hinge, is allowed just when its way is clear.** That's when the letters
  fit where they land, and no swung letter crosses a wall. Working out which squares a letter
  crosses is only tested.
- **The word can't get stuck.** Until delivery, every move can be reversed by one move, so there's
  always a way back to the start, and from there to the stairs. That a hint finds a way is only
  tested.
- **A hallway is offered only if the game has solved it, and the starting word alone can't pass.**
  Each hallway is checked when it's opened, and can't be played unless it passes. The check replays
  the solution, and tries every position that slides and swings could take the starting word to.
  It's proved to miss none.
- **A word is delivered just when every letter is on the stairs,** and no move comes after that.
- **The yardstick makes just the slides and swings that a word with its hinges could,** and lands
  where that word would. It's bent only at marks, and its ends are never marked. It comes out with
  the earlier marks and the word's bends, and any other square can be marked or unmarked unless it's
  bent.
- **The nearest words are as near as the page says, and none is nearer.** That counts only changes
  that are allowed as the word lies. All the nearest are found, once each and in alphabetical order.
  If the page says that none can be reached, none can.
- **The number for a straightened word is right too,** and is given just when it's better. There may
  be no room to straighten the word.
- **Show the way's ladder is a shortest one** to a word with the marked hinges. That word may not be
  one that can reach the stairs. That the ladder is the alphabetically first is only tested.
- **A saved journey resumes as far as the rules allow,** and no further.
- **Each of the three stars is given just when it's earned.** Working out par, and remembering
  whether there was a hint, are only tested.
- **Saving never lowers a floor's stars,** or gives it stars from another job.
- **Saving one job leaves the others' journeys alone,** except the one that makes room for a
  twenty-first odd job. Just looking at a job drops nothing.
- **A tab can't save over a journey that it hasn't seen,** and the rules refuse no other save.
  Keeping track of what a tab has seen is only tested.

The last three take the browser's storage on trust.

One more claim, in site/src/app.stet, is about the page itself, and relies on Stet's experimental
model of pages. It proves that **no new hint is counted unless the check for a double press has
passed.** That the check gives the right answer is only tested.

## What's checked as it runs

The game checks each hallway when it's opened, as above, and each hint's route when it's found. So a
hint is always the first of some moves that the rules allow, and that end on the stairs. If the
solver found no route, or a bad one, asking for the hint would panic.

## What's only tested

A test covers only the inputs that it tries. These are tested, and not proved.

- The rules know which squares a letter's middle crosses in a swing. Every arc that a word can make
  is compared with a finely traced circle.
- All twelve floors pass the check, and the generator finds a hallway.
- Par is the fewest changes. The solver is compared with a slow, plain search on every floor, 30 odd
  jobs and 200 small hallways.
- Addresses and saved games keep their meaning. Tests hold the word list, the floors, the hallways
  behind some 120 addresses and a saved game as they were when the game came out. An edit that
  changed only other addresses would get past them.
- Following one hint after another ends in a delivery, and a hint costs its star through Start over,
  Undo and a reload. The page is compared with a plain model of those, in one tab and in two.
- Measuring leaves the journey, its Undo, its stars and the saved game alone, under random keys and
  with two tabs. The marks and the ladder go when they should, and Show the way costs its star.
- Show the way's ladder is the first alphabetically. The search is compared with a slow, plain one
  on 150 random questions.
- Pressing a word in a ladder asks for just that one spelling change, and so moves no letter, and
  it's never a hint. Random presses, on straight and bent words, are compared with a plain model.
- The drawing keeps to the rules. In each floor's solution, every letter is drawn over just the
  squares that the rules look at, and the replay draws the same.
- Damage to a saved game costs only the bad parts, and the player is told. Junk is put in random
  parts, before the page opens, while it's open and while it's asleep.
- The seven buttons are in reach, at some 500 sizes of window.
- A double press gives no hint, when it closes a dialog, moves the page or slips.
- Each round button makes its own swing, all round its rim, in two positions on floor 1.
- Alf's advice on adding a hinge can be followed, for every five-letter word lying straight.
- The rest of what's on the screen works as described. That includes the example above, dragging,
  keys, the list of words on offer, changing jobs, saving, two tabs at once, the phone layouts, and
  keeping the replay's word in sight.

## Working on the code

These two commands run the tests, some of which need Chromium, and prove the claims.

    stet test
    stet prove

| In site/src | What's there |
|-|-|
| app.stet | It has the page's frame, and the claim about hints. |
| rules/ | These are plain functions and types, with the other claims. Start with load.stet and job.stet. |
| state/ | These have the page's vars, and what changes them. Start with game.stet and hands.stet. |
| picture/ | These are the SVG drawings. |
| parts/ | These are the screens and their controls. |

Tests lie beside the code that they check, and helpers.tests has the page tests' shared setup. The
shared colors, and every rule about the window's size, are in site/style.css. Make a new dialog with
`Modal`, and a new hint button with `HintButton`, which between them guard against double presses.

An odd job's address holds only a bulk and a number. So its hallway depends on the words and their
order, the generator, the rules and how the solver breaks ties. To change any of those, give the new
hallways addresses of their own.

The page uses Stet's look, icons, dialog and shortcuts. It leaves out three parts that might have
fitted. extra/undo keeps copies of a value, but the journey is already its own history, and the
replay needs its moves. The yardstick's Undo needs its moves too, to play them backward. Toasts
would cover the hallway, so the movers give the messages. Those about the saved game have a bar of
their own, since Stet's notice covered the buttons. extra/zoomable pans on a drag and on the arrow
keys, and here those move the word.
