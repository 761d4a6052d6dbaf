# Reviews

## 2027-01-08, at ed0644d

Tried on the built page, in Chromium:
- 27 odd addresses, and a link in 40 window sizes.
- Some 1,700 random moves against a model of the history: pins, buttons, scrolling, resizing, Back,
  Forward, reloading and other houses, with and without reduced motion.
- 100 random lists in 25 houses. The speeds, the point and the most telling pin agreed with a
  separate fit of the register's figures, and the trial took just the right shards in each house.
- Scrolling back from a link, at 73 places in each of three houses. The picture was as on the way down.
- A refused checkbox pressed again, a double tap, Tab and Shift+Tab, printing, a slow processor, a
  tab in the background, and Back from another site.

No figure was wrong, and the address always listed just the hollow pins. No other browser was tried.

### Bugs

Both also show in a page test.

**1. Back to a link can open at the foot of the page, with its figures and verdict out of sight.**
- Input: at 1280 by 800, open `/?house=42&out=53`. Press "Another house", scroll to its appendix, and
  press "Another house" again. Make the window 1280 by 700, and go Back twice, without touching the page.
- Right: house 42's appendix, with its figures, verdict and buttons in sight. README.md says that an
  address with a list opens at the appendix by Back too, "in any window".
- Seen: the address and the hollow pin are right, but the page is at its foot, showing the note on
  method. The figures, the verdict and the heading that has the focus are above the window until the
  reader scrolls up. The same happens with reduced motion, and on a phone that's turned from 390 by
  800 to 800 by 390, with the second house left at plate 9. With no resizing, it's right.

**2. After the window's height changes, Back to a house with no list opens at the wrong plate.**
- Input: at 390 by 800, open `/?house=42` and scroll to plate 9. Press "Another house", turn the
  window to 800 by 390, and go Back.
- Right: plate 9. README.md says that a link without a list opens "where it was left", after Back.
- Seen: the foot of the page, with the room with no door in the picture, which gives the ending away.
  Turned the other way, plate 11 comes back between plates 5 and 6. From 1280 by 800 to 1280 by 700,
  it comes back past plate 12. Resizing and then reloading keeps the place.

### For the owner to decide

- **A small scroll loses a second opinion, and its link too.** From where a link opens, 120 pixels
  upward at 800 by 390, or 250 at 1280 by 800, count every pin again and drop the list, while the
  appendix's words are still in sight. So does Shift+Tab from its first button. Neither Back nor
  scrolling down brings the pins back. README.md gives this rule. Should it wait for plate 12?
- **A damaged link can show another opinion with no message.** `/?house=42x&out=53` and
  `/?house=1000042&out=53` leave out No. 53 of house 1. `/?house=42&out=53&out=58` leaves out No. 53
  alone. Each address is then rewritten, which hides the damage. Should they be refused, as a bad list is?
- **In the smallest windows, a link's verdict starts out of sight,** as at 320 by 454, 390 by 390 and
  568 by 270. At 412 by 400, the first button is cut off too. The ticket says "in any window", and
  README.md promises it all in sight at just three sizes.
- **A link's focus stays behind at the appendix.** Open a link, press "Another house", and go Back and
  then Forward. The page is at the other house's title, and Tab jumps to its appendix, which shows the ending.

## 2027-01-08, a second look, at b3d8f14

The code is as it was, so the bugs and questions above are still open. This review looked mostly at
the plates, the trial, the register and the house number.

Tried natively: the captions' 13 statements in 45,000 houses, and the jugs' places at plate 9 in
10,000. None failed, panicked or hung.

Tried on the built page, in Chromium:
- 100 houses against the native code. The figures at plates 1, 4 and 11 were the same.
- The lettering of plates 2 to 9 in 160 random houses, over four window sizes, and every caption's fit
  in 20 sizes. Also larger type, and light and dark high contrast.
- The trial by keyboard in nine sizes, with and without reduced motion, and by mouse and touch.
  Forward in mid-drag, and a try and a pin through 99 quick resizes.
- The register sorted 14 ways, with a checkbox changed on every page, and left open through Back and a turn.
- 16 odd entries for the house number, digging the same house again, and 120 houses in a row.
- 180 taps near pins, with broad fingers and zoomed in, and the most telling pin until none was left.

No figure was wrong. No other browser was tried.

### Bugs

Both are small.

**1. In the trial, a shard's tooltip can swallow a click on a jug.**
- Input: at 1280 by 800, open `/?house=42` and press the mark for plate 6. Rest the mouse for a second
  on Jug C's shoulder, at (1091, 144) in the window. Move it briskly down to the gap, at (1113, 213),
  and click.
- Right: "No. 68 closes Jug C: 6 of its 6 edges meet." README.md says that a click on a jug makes a
  try. The same click does so if the mouse comes from below, and in the appendix a pin can be clicked
  through a tooltip.
- Seen: No. 38's tooltip lies across the gap and stays there. The click only closes it, with no try
  and no verdict. A second click works. It happened on all three jugs: in 6 of 12 approaches at 15
  pixels a step, 2 of 12 at 6, and none at 2.

**2. In a light high-contrast theme, the lengths of plate 4's pairs can't be seen.**
- Input: turn on forced colors with a light scheme (`forced-colors: active` and
  `prefers-color-scheme: light`, which were emulated). At 1280 by 800, open `/?house=42` at plate 4.
- Right: all 71 lengths can be read, as they can in the dark theme. README.md says that this size shows
  them all, and that the pairs keep theirs first.
- Seen: the ground turns white, and the 24 pairs' lengths are white on it. Those pairs are what the
  caption is about. "Longest break, mm" is all but invisible too, as is plate 3's "Radius of curve, mm".

### For the owner to decide

- **Pointing down a column can give the shard above.** At plate 2 of house 42, point at No. 34 and
  then move down to No. 18. The pointer is now on No. 34's tooltip, which stays. In 13 of 22 such moves,
  the lower shard's measurements didn't come. Should tooltips let the pointer through, as in the appendix?
- **On a phone, a shard gives no measurements.** At plate 4, neither a tap nor a long press shows
  them. They're in the register, but nothing on that plate gives a shard's number. Should a tap show them?
- **The register can change houses unannounced.** Press "Another house", open its register, and go
  Back. It stays open, over the first house's title, and now lists that house's finds. It doesn't name
  its house. Should it close, as it does on Back to a link?
