# Three Jugs, Dropped Together

This page tells the story of an invented excavation as you scroll. Some ninety shards lift off the
floor of a card model, sort themselves by thickness, curve and broken edge, and close up into three
jugs. Where they lay then shows which way their carriers were going, how fast, and what from. Every
figure is worked out from the finds, and at the end you can leave some out and see whether the story
survives.

## Reading a house

The page is written in Stet, whose pages are experimental, and it has only been tried in Chromium. To
serve it, you need `stet` and Node 22.15 or later. Run this in the project's folder:

    stet run --watch

Each number from 1 to 999,999 makes its own house. Open <http://127.0.0.1:8080/?house=42>, and scroll
through its twelve plates, or use the chapter marks at the edge of the captions.

1. Plate 1 has 95 shards. Point at one for its measurements.
2. Plate 6 is the *trial*, where you can drag a doubtful piece to a gap, or use the buttons. Press
   "Try it in Jug C", and the page says "No. 68 closes Jug C: 6 of its 6 edges meet."
3. At plate 11, the three carriers' paths pass within 1 cm of one point, 8.0 m along a blank wall.
4. The appendix gives a *second opinion*. Press "Leave out the most telling pin" six times, and its
   verdict changes from "It is still that wall." to "It is somewhere else." The address is now
   `/?house=42&out=1,13,53,58,63,78`, which is a link to that opinion.
5. At the foot of the page, the register lists every find, and you can dig another house by its number.

These commands check the page and publish it:

    stet prove           # proves the claims
    stet test --scripts  # runs the tests, many of them in Chromium
    stet release         # writes the site to site/dist

The tests leave Chromium's sandbox on. Where it can't start that way, as under root, you can choose to
turn it off by setting `STET_NO_BROWSER_SANDBOX=1`.

## What's proved, and what's only tested

These are proved, for any house that's shown:
- Every shard has a measured edge, and each such edge fits just one other. Those pairs are the joins,
  which put each shard in one of three connected jugs.
- The study leaves out, adds and moves no find. It reads each shard's measurements from that shard,
  each spray from its own jug's pins, and the meeting point from the sprays. The house meets the seven
  checks that are listed below.
- The trial takes the right shard once, while it's open, and never takes a wrong one. Fitting one
  makes no other shard land earlier or later.
- A join has no thread until both of its shards are in place, and just one from then on. All are tied
  by plate 7.
- Scrolling keeps and forgets a try, the pins that are out and a refusal at just the positions below.
- Leaving a pin out changes no other, and is refused only if its jug would have fewer than five. No move
  or link takes a jug below that. The most telling pin is chosen by its rule.
- A second opinion's sprays and point don't depend on the order in which the pins went, and with all
  counted they're the story's. Given those, "The paths do not meet." and "It is still that wall." are
  each the verdict just when they should be.
- A link's house and list are accepted or refused by their rules. Given the same finds, a sender's list
  leaves out just the sender's pins. A link doesn't carry the finds, so each browser makes them again.
- The size that's chosen for the lettering follows its rule. Two of plate 4's lengths that are found to
  overlap are never both shown, and one is hidden only for another that's shown.

Everything else is only tested, and the proofs don't show that the page never panics or hangs. The tests
alone cover all that's drawn or printed, and how a scroll, a press or an address becomes a move. So too
for measuring the edges, the arithmetic behind each figure, reading a spray from just the counted pins,
the other four verdicts, finding which lengths overlap, writing the address, Back and Forward, and that
a number always makes the same house. They measure the drawing against the captions, and compare the
weights, the sprays and Back with slow, plain models.

Back from another site, a tab in the background, a frame with no height and a browser without the
Navigation API were only tried by hand. High contrast is only emulated, and no screen reader has been
tried. Nothing checks a matter of opinion, such as "no obvious pattern".

## The rules

### The house and its finds

**The shards really are broken from those jugs.** The pieces cover each jug once, each break lies along
just one other, and shards that are joined did touch. A shard is drawn from the shape that it was cut
with.

**Each shard fits in exactly one place.** Shards have no labels, so their edges decide their jugs and
their neighbors. A *join* is a pair of shards, however many breaks they share, so house 13013 has 438
edges and 218 joins. A break under 12 mm isn't measured, so it ties no thread, and the trial doesn't
count it. The *doubtful* pieces are the most doubtful of each jug's belly shards, however slight that
doubt is.

**Every figure is worked out from the finds.** The study is given the house and its shuffled finds, and
nothing about the carriers. A weight includes any handle, the speeds assume a friction of 0.25, and the
distance to a door uses the house. Pins are at least 10 cm apart.

**All three were running, from the blank wall of a room with no door.** A spray is drawn again until
it's long and points back at that wall. Every house is then checked as it's made, and its dig is
invented again unless all of these hold:
- Each jug has at least five shards, and each speed is over 2.1 meters a second.
- Each path passes within 15 cm of the meeting point, over a meter behind its spray.
- That point is within 25 cm of the back wall, and the room reaches 30 cm past it on both sides.
- Thickness "settles little", since some shard's is within another jug's range.
- The sprays "are not round", since each is at least twice as long as it's wide.
- "Heavy pieces stop first". Of two shards of one jug that differ in weight, the heavier lies nearer to
  the meeting point more than three times in four.
- "Some shards find their neighbors", since some break is the longest of both its shards. The tray puts
  such shards side by side.

What else the captions say is true too, as that pots thicken toward the base, and necks and bases stray.

### The picture

**Every plate has all the pins and shards on the stage.** A join's thread runs between its two pins, in
their jug's color. From plate 9 on, a heavier shard has a larger pin, and the sizes change as plate 8
turns into plate 9.

**At plates 8 and 9, no jug overlaps a scale figure or another jug.** Each is wholly on the stage, in
line with its own spray and just past the far end. It's the two figures by the entrance that give way.
They stand in sight, as near to it as leaves 25 cm to every jug, on its right if they can, and stay
there for the whole story.

**A runner faces the way that their arrow points at plate 10,** to the left or the right of the screen,
and holds the jug on that side. If the arrow is drawn exactly down, they face right. They keep that side
to the end, so that nobody flips during a scroll. The camera turns, though, so at plates 11 and 12 a
path that runs nearly straight down can lean the other way.

**The lettering is at least 10 pixels,** wherever the picture is 371 pixels wide or more. In a narrower
one, it shrinks with the rest. While a plate stands still, no lettering is cut off or overlaps any
other, and none of plate 4's lengths touches a shard. Where those lengths can't all fit, fewer are
shown, and the pairs keep theirs first. Each row has at least one, and 1280 by 800 shows them all. The
shards lie the same way in every window. If a large one reaches a jug's name or a number on the shelf,
the lettering is painted over it.

**The picture keeps its own colors in any theme,** ground and all. With forced colors, the captions,
messages and controls follow the theme.

**A tooltip is never in the pointer's way.** Pointing, clicking and dragging reach what's under it.

### Scrolling and the trial

A *position* counts steps of scrolling, at 1,000 to a chapter, so plate 6 arrives at 6000. Resizing the
window keeps the position, and all that the reader has done there.

**Scrolling back undoes everything exactly.** The picture follows from the house, the position, what was
tried in the trial, and what's left out in the appendix. Scrolling back means going to an earlier moment
of the story, and what's forgotten by that doesn't come back.

**A piece can be chosen, carried or tried only while the trial is open.** With a pointer, just a drag from
a shard to a jug, or a click on a jug, makes a try. During a drag, other pointers are ignored.

**A try lasts as follows,** and opening or reloading an address forgets it.

| Position | What holds |
|-|-|
| Before 6000 | It's forgotten, and the page is as it was on the way down. If the shelf is still in sight, a shard that was moved takes a third of a second to glide back. |
| 6000 to 6375 | The trial is open. Nothing moves here, so it's all one moment, and a try survives a nudge. |
| 6376 to 6674 | It's kept, so that a fitted shard needn't come out for the story to put it in. A drag ends, and a button scrolls back to the trial before it acts. The try shows only in its own shards, their pins and threads, the shelf, the buttons and the line that gives its outcome, and from 6625 only in those last two. |
| From 6675 | It's forgotten, which moves nothing. |

**With reduced motion, no shard moves by itself.** The position is that of the chapter whose mark is lit,
and nothing glides, so a shard is at its new place at once, whatever moved it. One that's being dragged
still follows the pointer.

### The second opinion

The appendix comes after plate 12, and none of it shows while that plate's picture stands still. Nothing
that's done there changes a find, a join or a plate.

**A pin that's left out is hollow, and its threads are faint.**
- A click or tap leaves out the pin whose middle is nearest, within 22 pixels, or puts it back. Pointing
  there gives that same pin's measurements. A swipe or a drag does neither.
- The register's "Counted" checkboxes leave pins out and put them back too.
- The *most telling* pin is the counted one whose loss leaves the point farthest from the story's, even
  if that's nearer than it is now. One that would be refused, or leave no point, is passed over. Ties go
  to the lower number.

**Every jug keeps at least five counted pins.** A move that would go below that changes nothing, and
"Jug A needs five pins." shows on the picture and in the register until the next move. Scrolling within
the appendix, a tap on no pin and a press of a disabled button aren't moves.

**The figures depend only on which pins are counted,** and with all counted, they're the story's.
They're rounded as the story's are, so "within" is rounded up. The verdict is the first of these that
applies, before any rounding.

| If | The verdict |
|-|-|
| The paths are parallel, so there's no point | The paths do not meet. |
| A path misses the point by over 50 cm | The paths do not agree. |
| The point isn't behind the start of every spray | Not all three were leaving that point. |
| A speed is 2.1 or less | Not all three were running. |
| The point is within the doorless room's inside width, and at most a meter from the wall's face | It is still that wall. |
| Otherwise | It is somewhere else. |

**A second opinion lasts for as long as the appendix's chapter mark is lit,** which is from 12688.
Another house starts afresh.

| Position | What holds |
|-|-|
| Up to 12687 | The pins that were out and any refusal are forgotten, however the reader got there. The page is as it was on the way down. |
| 12688 to 12999 | They're kept. A click on a pin does nothing, and a button or checkbox brings the appendix before it acts, as it does from any plate. |
| From 13000 | The appendix is open, and it's all one moment to the foot of the page. |

**The appendix can be seen and heard as it changes.** At 1280 by 800, 390 by 800 and 800 by 390, the
picture, figures, verdict and both buttons are in sight together. Tabbing to either button brings the
appendix into sight. A screen reader hears the figures, the verdict and which pins are out, with the
register open or shut.

### Addresses

**The address lists just the pins that are hollow.** While any is left out, it names the house and lists
their register numbers, lowest first, as in `/?house=42&out=53,58,63`. With none out, it has no list. It
follows each change at once, without scrolling, moving the focus or adding a step to Back.

**An address gives its house once,** in digits alone, from 1 to 999,999. Leading zeros are allowed, and
one that gives no `house` means house 1. With anything else, the house can't be found.

**A list is used whole, or not at all.** Its numbers may come in any order, a repeat counts once, and an
empty list is no list. It can't be used if `out` is given more than once, an item isn't the number of
one of that house's finds, in digits alone, or a jug would have fewer than five pins.

**An address opens as the first of these rows says,** in any window, with or without reduced motion, and
whether it's loaded, reloaded or reached by Back or Forward. Only a list that can be used leaves any pin
out. An address that gives `out` is then put in its usual form, as above.

| If | It opens |
|-|-|
| Its house can't be found | At house 1's title, whatever its list, and the address becomes `/?house=1`. The title says "This link's house could not be found. This is house 1." until the page is reloaded or the reader goes to another address. Digging house 1 counts as that, and scrolling or leaving pins out doesn't. |
| Its list can't be used | At the appendix. "This link's pins could not be left out." shows where a jug's refusal would, for as long. |
| It has a list | At the appendix, with the pins, figures and verdict that its sender saw. The reader carries on as if they had left those pins out. |
| The reader returns by Back, Forward or a reload | At the position where it was left, whatever the window's size is now. Two visits to one house each keep their own place. |
| Otherwise | At the title. |

When an address opens at the appendix, the focus starts at its heading, so that Tab goes on to its
buttons, and an open register is closed.

The places are kept in the tab's own storage, and go when it's closed. Where a place can't be known,
Back and Forward open at the title, or leave it to the browser if the address has a `#` fragment. That
happens when the browser refuses that storage, or it has been cleared, and the page has been loaded
again since. In a browser that lacks the Navigation API it's always so, and after a reload too.

## Known limits

- In the smallest windows, such as 320 by 454, 390 by 390 and 568 by 270, a link's verdict starts out
  of sight.
- Shift+Tab from the appendix's first button goes to the trial, and so counts every pin again.
- After a link, "Another house", Back and Forward, Tab jumps from the title to the appendix.
- An open register stays open on Back to an address with no list, and then lists that house's finds.
- On a phone, a tap on a shard gives no measurements.

## The code

The page is in site/src, where only app.stet, state/ and views/ have vars or views. A subject's tests are
in the .tests file beside it, and those of the trial and the appendix are with their views.

| File | What it's for |
|-|-|
| app.stet | Puts the page together |
| geometry.stet | Points, boxes and polygons |
| past/ | Builds a house, and throws, paints, breaks and scatters three jugs |
| study/ | Measures the finds, matches their edges, reads the sprays and gives a second opinion |
| story/ | The timeline, the captions, what the reader can do, and their link |
| picture/ | The camera, the card model, and where each shard is at each position |
| state/reading.stet | The house and the reader. Every move goes through its `change`, which keeps the address true |
| state/address.stet | Reads and writes the address, and goes to another house |
| state/history.stet | What a load, Back and Forward do, and where each visit was left |
| state/scrolling.stet | Keeps the position and the window's scroll in step |
| state/trying.stet | What the trial's buttons and pointers do |
| state/gliding.stet | Glides a doubtful shard to its new place |
| state/counting.stet | What the appendix's buttons, checkboxes and pointers do |
| views/ | The HTML and SVG, and their styles. Those that they share are in site/style.css |
| helpers.tests, trial_helpers.tests, appendix_helpers.tests | What the tests share |

Outside site/, proofs/ has the proofs that `stet prove` saved, and test/forced_colors.mjs opens the built
site in high contrast, which a page test can't do.

The page uses Stet's look, tooltips, dialog and data table. It leaves out extra/zoomable, because
the scroll moves the camera, and extra/sortable, because the trial's drag puts nothing in order.
It leaves out toasts too, because a refusal has to stay until the reader's next move and go with it.
