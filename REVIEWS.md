# Reviews

## 2027-01-08, of b4237b4

One bug was found. Everything here was seen on the built site, in Chromium. Phones were emulated,
with real touch events. A dot (x, y) is x right and y down from the first letter's top left corner.

### Bug: on a phone, the tap that solves a figure can wipe it

**Input.** Use a touch screen whose window is 390 by 664 pixels. Open `?quarry=gentle-10` with
nothing saved, and don't scroll. Tap (0, 0), (4, 0), (4, 6) and (8, 6), each for 80 ms.

**The right answer.** The figure is whole, at "24 of 24 steps", and "Lift the slabs" is offered.
README.md says that you can tap the corners, and that "a solved figure stays as it is until you
choose Draw again". The brief's ending is the player lifting the slabs.

**What it did.** On the last tap the page jumps down, and the board is blank: "14 of 14 drops", "0 of
24 steps" and "Press on a dot of the figure, and drag along it." Nothing says that the puzzle was
solved. Undo brings the answer back, until the player reloads or leaves. A plate's or a quarry
puzzle's answer is still counted, but **a cut puzzle's answer is then lost**.

More cases, in the same window:

| Address | Taps | What it did |
|-|-|-|
| `?initials=JFK` | (0, 4), (0, 5), (1, 6), (3, 6), (4, 5), (4, -2), (8, -2), (8, 0), (10, -2), (12, 0), (12, 2) | Blank, and still blank after a reload |
| `?plate=lonsdale` | (4, 0), (2, 2), (4, 4), (4, 10), (7, 10) | Blank, and the cabinet counts it |
| `?quarry=gentle-34` | (4, 4), (4, 0), (2, 2), (0, 0), (0, 6) | The slabs lift, unasked |

In that window I tapped the last step of 180 puzzles, from each end. Of those 360 taps, 25 wiped the
board and 25 lifted the slabs. Fiendish 50 is also wiped at 360 by 640, and some taps pressed "Copy a
link to this puzzle". Gentle 10 was fine when it was dragged, clicked with a mouse, or tapped at 390
by 844.

### For the owner to decide

All but the last two follow from what README.md says, but could hurt a player.

- **A stray in the middle costs good steps.** On plate 4, draw (4, 0) to (1, 0), and press Z, Down
  and Down. O takes the two good steps at the pen as well, and the pen jumps to (1, 0). Undo brings
  them back. This is README.md's open question.
- **An old tab can overwrite newer work.** Open `?initials=AL` in two tabs, solve it in one, and
  close that. The other still shows a blank page, and one press there replaces the answer for good.
- **Draw again drops a cut puzzle's only answer,** once the player reloads or leaves. The R key does
  the same to a solved figure.
- **One damaged answer empties the cabinet, and nothing says so.** With three plates solved, I made
  one saved number a string, and the tally read 0/18. A plate counts again once it's opened, if its
  own stroke is still the solved one.
- **"Rub out strays" can freeze the page.** The BHR stroke in strays.tests took 2.5 seconds, and 11
  with the processor slowed four times. No ordinary stroke was slow.
- **On a short phone, the reveal is half off the screen.** Solving Fiendish 50 at 360 by 560 scrolls
  181 of the board's 328 pixels out of sight.
- **The O key does nothing on a Russian layout,** where it sends "щ". The button still works.

### What else was tried, and held

- About 2,000 random drags, taps, keys, Undos and reloads on 44 puzzles, by mouse and by touch, with
  218 rub-outs of strays. After each, the twins, strays, gauges and verdict matched a separate model
  that knew only the drawn figure, slabs and offsets. So did Undo, and the longest good line.
- All 18 plates and 150 quarry puzzles, solved by clicking the corners of their hints.
- All 17,576 links of three initials, against slow/links.txt. Some 40 odd names and addresses, and
  Back while a puzzle was being cut.
- Full storage, blocked storage, answers that were cut short, and saved strokes that can't be drawn.
