# Reviews

## 2027-01-08, of b4237b4

One bug was found. Everything here was seen on the built site, in Chromium. Phones were emulated,
with real touch events. A dot (x, y) is x right and y down from the first letter's top left corner.

### Bug: on a phone, the tap that solves a figure can wipe it

**Input.** Use a touch screen whose window is 390 by 664 pixels. Open `?quarry=gentle-10` with
nothing saved, and don't scroll. Tap (0, 0), (4, 0), (4, 6) and (8, 6), each for 80 ms.

**The right answer.** The figure is whole, at "24 of 24 steps", and "Lift the slabs" is offered.
README.md says that you can tap the corners, and that "a solved figure stays as it is until you
choose Draw again". The brief's ending is the player lifting the slabs.

**What it did.** On the last tap the page jumps down, and the board is blank: "14 of 14 drops", "0 of
24 steps" and "Press on a dot of the figure, and drag along it." Nothing says that the puzzle was
solved. Undo brings the answer back, until the player reloads or leaves. A plate's or a quarry
puzzle's answer is still counted, but **a cut puzzle's answer is then lost**.

More cases, in the same window:

| Address | Taps | What it did |
|-|-|-|
| `?initials=JFK` | (0, 4), (0, 5), (1, 6), (3, 6), (4, 5), (4, -2), (8, -2), (8, 0), (10, -2), (12, 0), (12, 2) | Blank, and still blank after a reload |
| `?plate=lonsdale` | (4, 0), (2, 2), (4, 4), (4, 10), (7, 10) | Blank, and the cabinet counts it |
| `?quarry=gentle-34` | (4, 4), (4, 0), (2, 2), (0, 0), (0, 6) | The slabs lift, unasked |

In that window I tapped the last step of 180 puzzles, from each end. Of those 360 taps, 25 wiped the
board and 25 lifted the slabs. Fiendish 50 is also wiped at 360 by 640, and some taps pressed "Copy a
link to this puzzle". Gentle 10 was fine when it was dragged, clicked with a mouse, or tapped at 390
by 844.

### For the owner to decide

All but the last two follow from what README.md says, but could hurt a player.

- **A stray in the middle costs good steps.** On plate 4, draw (4, 0) to (1, 0), and press Z, Down
  and Down. O takes the two good steps at the pen as well, and the pen jumps to (1, 0). Undo brings
  them back. This is README.md's open question.
- **An old tab can overwrite newer work.** Open `?initials=AL` in two tabs, solve it in one, and
  close that. The other still shows a blank page, and one press there replaces the answer for good.
- **Draw again drops a cut puzzle's only answer,** once the player reloads or leaves. The R key does
  the same to a solved figure.
- **One damaged answer empties the cabinet, and nothing says so.** With three plates solved, I made
  one saved number a string, and the tally read 0/18. A plate counts again once it's opened, if its
  own stroke is still the solved one.
- **"Rub out strays" can freeze the page.** The BHR stroke in strays.tests took 2.5 seconds, and 11
  with the processor slowed four times. No ordinary stroke was slow.
- **On a short phone, the reveal is half off the screen.** Solving Fiendish 50 at 360 by 560 scrolls
  181 of the board's 328 pixels out of sight.
- **The O key does nothing on a Russian layout,** where it sends "щ". The button still works.

### What else was tried, and held

- About 2,000 random drags, taps, keys, Undos and reloads on 44 puzzles, by mouse and by touch, with
  218 rub-outs of strays. After each, the twins, strays, gauges and verdict matched a separate model
  that knew only the drawn figure, slabs and offsets. So did Undo, and the longest good line.
- All 18 plates and 150 quarry puzzles, solved by clicking the corners of their hints.
- All 17,576 links of three initials, against slow/links.txt. Some 40 odd names and addresses, and
  Back while a puzzle was being cut.
- Full storage, blocked storage, answers that were cut short, and saved strokes that can't be drawn.

## 2027-01-08, a second look, of 21e7498

Four more bugs were found, and they're given worst first. The code hasn't changed since the review
above, so its bug is still open. All were seen on the built site, in Chromium, with nothing saved at
the start. The window was 1280 by 800, unless it's said otherwise.

### Bug 1: Back shows an old stroke, and the next press loses the newer one

**Input.** Use just one tab, in a browser whose back/forward cache is on, as Chromium's is by
default. Open `?initials=AL`. Open `?show=initials` from the address bar or a bookmark, and not by
the page's own link. Enter AL, and solve it by dragging (1, 1), (2, 0), (4, 2), (4, 8), (8, 8). Press
Back twice, which returns to `?initials=AL`.

**The right answer.** It's solved, at "22 of 22 steps". README.md says that "every puzzle opens with
its stroke as you left it", and makes an exception only for two tabs.

**What it did.** The board is blank, at "0 of 22 steps". A reload at once shows the answer. But one
press on (0, 6) replaces it for good, and neither Undo nor a reload brings it back.

A plate's unfinished stroke goes the same way. Open the bare address twice, as by a bookmark, draw
(0, 6), (0, 0), (3, 0), and press Back. Plate 1 is blank, and one press loses those nine steps.

### Bug 2: after one failed save, a tab can stop saving answers without a word

**Input.** Open `?quarry=gentle-1`, fill the site's storage, and solve it. Dismiss the notice that
it couldn't be saved, and free the storage. Solve `?quarry=tricky-1` in a second tab, and close that.
Back in the first tab, go on by "Next puzzle", and solve Gentle 2, 3 and 4. Choose Draw again on the
last, and open `?show=quarry`.

**The right answer.** Gentle 2, 3 and 4 count, since there's room for them. README.md says that an
answer is stored at once, or else the page says that there's no room, and that a solved tile keeps
its scrawl after Draw again. The quarry's ticket says that two tabs keep both of their answers.

**What it did.** It said "The figure is whole" each time, showed no notice, and saved none of the
three answers. The quarry reads "0 of 50" for Gentle, with 2 and 3 marked "Begun". Those two count
once they're opened again after a reload, but **Gentle 4's answer is lost**. The plates do the same.
Without the second tab's answer, every plate was saved once there was room, even the one that failed.

### Bug 3: in a dark high-contrast theme, the figure can't be seen

**Input.** Turn on forced colors with a dark scheme, as Windows' dark contrast themes do. I emulated
that, by `forced-colors: active` and `prefers-color-scheme: dark`. Open `?plate=bare-paper`.

**The right answer.** The whole U shows, as it does in a light contrast theme. The game is to cover
the target, so a player has to be able to see it.

**What it did.** The paper is black, and every part of the figure that isn't under a slab is
invisible. Only the U's right stem shows. Plate 1's B loses its lower half, and Tricky 7 loses much
of its M. The revealed scrawl is dark navy on black.

### Bug 4: double-clicking a tile can rub out the stroke that it opens

**Input.** On `?quarry=gentle-2`, drag (0, 3), (0, 0), (3, 0), (3, -3), (6, -3), (7, -2), (7, -1),
(6, 0), (4, 0), (5, 1). Click "Quarry", and double-click the middle of Gentle 2's tile, with about
150 ms between the clicks.

**The right answer.** It opens as it was left, at "2 of 20 drops" and "31 of 33 steps". The player
only chose a tile, and README.md says that every puzzle opens with its stroke as you left it.

**What it did.** It opens at "16 of 20 drops" and "8 of 33 steps", with 14 of the 18 steps gone, and
saves that. Undo brings them back, but not after a reload. With each Gentle puzzle two steps from
solved, a double-click on its tile cut back 5 of the 50: numbers 2, 3, 5, 11 and 23.

### For the owner to decide

- **Some real names are refused for their punctuation.** "Jean-Paul Sartre" is JS, but "J.-P. Sartre"
  gets "A monogram needs two or three initials, from A to Z." So do "A & B" and "Robert “Bob” Smith".
- **The notice that a save failed outlasts the trouble.** It stays until it's dismissed, even once
  there's room again and the answer has been saved.

### What else was tried, and held

- 155 cut puzzles, most of them from the tangled letters, each solved by the keyboard in a 390 by 844
  window, along its hints in reverse. Each had the initials asked for, took its last drop, and opened
  within two seconds.
- The built site in folders with a space, an accent, a dot or a percent sign in their names, with and
  without the last slash or `index.html`. Cutting a puzzle while the site's files couldn't be
  fetched, and again once they could.
- Caps Lock, Ctrl+Z on a Russian layout, a right click during a drag, and turning a phone between two
  drags. A double-click on "Next puzzle" pressed none of the next puzzle's buttons.
- Back to a place far down the quarry, and Chromium's automatic dark mode.
