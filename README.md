# Three Jugs, Dropped Together

An invented excavation, told by scrolling. Some ninety shards lift off the floor of a card model,
sort themselves by thickness, curve and broken edge, and close up into three jugs. Where they lay
then shows which way their carriers were going, how fast, and what from.

Scroll, or use the chapter marks. Point at a shard for its measurements. At plate 6, drag a doubtful
piece to a gap, or use the buttons. In the appendix, leave pins out and see whether the story
survives. The register at the end lists every find. Each number makes its own house, as in
`/?house=42`, and a second opinion has its own link, as in `/?house=42&out=53,58,63`.

It's written in Stet, whose pages are experimental, and it has only been tried in Chromium.

    stet run --watch    # serves the page, and needs Node 22.15 or later
    stet prove          # proves the claims
    stet test --scripts # runs the tests, many of them in Chromium
    stet release        # writes the site to site/dist

## The rules, and how they're kept

A *position* counts steps of scrolling, at 1,000 to a chapter.

The proofs don't show that the page never panics or hangs. For every rule below, these parts are
only tested:
- turning a scroll, a press or an address into a position or a move
- what's drawn, and the words and figures as they're printed
- the arithmetic behind each measurement, spray and meeting point

**The shards really are broken from those jugs.** This is tested. The pieces cover each jug once,
each break lies along just one other, and shards that are joined did touch. A shard's edges decide
its jug and its neighbors, but it's drawn from the shape that it was cut with.

**Each shard fits in exactly one place.** Shards have no labels, and are matched by their edges. A
*join* is a pair of shards, however many breaks they share, so house 13013 has 438 edges and 218 joins.
A break under 12 mm isn't measured, so it ties no thread, and the verdict doesn't count it. The
*doubtful* pieces are the most doubtful of each jug's belly shards, however slight that doubt is.
- Proved of any house that's shown: every shard has a measured edge, and each such edge fits one
  other and no more. A shard fills its own gap and no other. The joins are just the pairs whose edges
  fit, each once.
- Proved too: both shards of a join have the same jug, and no jug can be parted without undoing a
  join. There are three jugs, none is empty, and each shard is listed once, by its own.
- Proved: while the trial is open, it takes the right shard, once, and never takes a wrong one.
- Only tested: measuring the edges, and that the three groups are the jugs that were broken.
- Only tested too: the verdict's words, and which shard and jug a pointer means. Just a drag from a
  shard to a jug, or a click on a jug, makes a try. During a drag, other pointers are ignored.

**Every figure is worked out from the finds.** The study is given the house and its shuffled finds,
and nothing about the carriers.
- Proved: the study leaves out, adds and moves no find. Each weight, thickness and curve is
  measured from its own shard, each spray is read from its own jug's pins, and the meeting point
  from the three sprays.
- Only tested: that those figures are right, and that the captions quote them. Page tests measure the
  pins as they're drawn, fit their own lines and meeting point, add up the register, and compare all
  that with the captions. A weight includes any handle, and is compared with a slow model in
  generated jugs.
- Only tested too: pins are at least 10 cm apart, and every plate has all the pins and shards on the
  stage.
- The speeds assume a friction of 0.25, as the page says. The distance to a door also uses the house.

**All three were running, from the wall of a room with no door.** The following are checked for
every house as it's made, and a dig that fails is invented again. It's proved that no dig that breaks
one gets past that check.
- Each jug has at least five shards, and each speed is over 2.1 meters a second.
- Each path passes within 15 cm of the meeting point, over a meter behind its spray.
- That point is within 25 cm of the back wall, and the room reaches 30 cm past it on both sides.
- Thickness "settles little": some shard's is within another jug's range.
- The sprays "are not round": each is at least twice as long as it's wide.
- "Heavy pieces stop first": of two shards of one jug that differ in weight, the heavier lies nearer
  to the meeting point more than three times in four.
- "Some shards find their neighbors": some break is the longest of both its shards.

A spray is also drawn again until it's long and points back at that wall. It's only tested that these
retries end, that the room has no door, and that the tray puts such neighbors side by side.

**At plates 8 and 9, no jug overlaps a scale figure or another jug.** Each is wholly on the stage, in
line with its own spray and just past the far end. It's the two figures by the entrance that give
way: they stand in sight, as near to it as leaves 25 cm to every jug, on its right if they can, and
stay there for the whole story. This is only tested, as is that there's always such a place.

**A runner faces the way that their arrow points at plate 10,** to the left or the right of the
screen, and holds the jug on that side. If the arrow is drawn exactly down, they face right. They
keep that side to the end, so that nobody flips during a scroll. The camera turns, though, so at
plates 11 and 12 a path that runs nearly straight down can lean the other way. This is only tested.

**What else the captions say in words** is only tested, as that pots thicken toward the base, that
necks and bases stray, or that the wall is blank. story/captions.tests measures 13 statements in
generated houses. Nothing checks a matter of opinion, such as "no obvious pattern".

**Each match ties a thread.** It's proved that a join has no thread until both of its shards are in
place, and just one from then on, between those shards and among their jug's threads. All are fully
tied by plate 7. That they're drawn between the right pins, in the right color, is tested.

**Scrolling back undoes everything exactly.** The picture follows from the house, the position,
what was tried in the trial, and what's left out in the appendix (below). Scrolling back means going
to an earlier moment of the story. Nothing moves from 6000 to 6375, so that's all one moment, and a
try survives a nudge. It lasts as follows, and once it's forgotten, it doesn't come back.

| Position | What holds |
|-|-|
| Before 6000 | It's forgotten, and the page is as it was on the way down. If the shelf is still in sight, a shard that was moved takes a third of a second to glide back. |
| 6000 to 6375 | The trial is open, and scrolling leaves a try as it is. |
| 6376 to 6674 | It's kept, so that a fitted shard needn't come out for the story to put it in. A drag ends, and a button scrolls back to the trial before it acts. The try shows only in its own shards, their pins and threads, the shelf, the buttons and the verdict, and from 6625 only in those last two. |
| From 6675 | It's forgotten, which moves nothing. |

Resizing the window keeps the position, and so the try. Reloading forgets the try.
- Proved: from 6000 to 6674, scrolling keeps what was fitted, chosen and tried. Anywhere else, all
  of that is forgotten. Nothing can be chosen, carried or tried unless the trial is open.
- Proved too: fitting a shard doesn't change when any other is placed. With no try, every shard is
  placed and its threads are tied by 6674.
- Only tested: that the same position and try give the same picture, the glide, resizing, and the rest
  of the table. Page tests compare every shape's box and all the words, going down and coming back,
  at 28 places along the story and at 8 around the trial with a try made. Generated tries are
  followed from 6376 to 6674.

**With reduced motion, no shard moves by itself.** The position is that of the chapter whose picture
is shown, and nothing glides: a shard is at its new place at once, whatever moved it. One that's
being dragged still follows the pointer. This is only tested, after pairs of moves of each kind.

**The picture's lettering is at least 10 pixels,** wherever the picture is 371 pixels wide or more.
In a narrower one, it shrinks with the rest. While a plate stands still, no lettering is cut off or
overlaps any other, and none of plate 4's lengths touches a shard. Where those lengths can't all fit,
fewer are shown, and the pairs keep theirs first. The shards lie the same way in every window. If a
large one reaches a jug's name or a number on the shelf, the lettering is painted over it.
- Proved: the size that's chosen for such a width is at least 10 pixels. At plate 4, two lengths that
  are found to overlap are never both shown. A length is only hidden if it overlaps one that's shown,
  and a pair's length only gives way to another pair's.
- Only tested: that all the lettering is at least that size, finding which lengths overlap, that each
  row has a length, and that 1280 by 800 shows them all. Page tests measure the lettering of three
  houses on every plate, at 390 by 800, 800 by 390 and 1280 by 800.

**The picture keeps its own colors in any theme,** ground and all. With forced colors, captions,
messages and controls follow the theme. This is only tested, by test/forced_colors.mjs, which compares
the picture's colors on every plate in emulated light and dark high contrast.

**A tooltip is never in the pointer's way.** On every plate, as in the appendix, pointing, clicking and
dragging reach what's under it. This is only tested.

**From plate 9 on, a heavier shard has a larger pin.** The sizes change as plate 8 turns into
plate 9. This is only tested.

## The second opinion

The appendix comes after plate 12, and none of it shows while that plate's picture stands still. It
works the story's figures out again, from just the pins that are counted.

**Leaving pins out.** A pin that's left out is hollow, and its threads are faint.
- A click or tap leaves out the pin whose middle is nearest, within 22 pixels, or puts it back.
  Pointing there gives that same pin's measurements. A swipe or a drag does neither.
- The register's "Counted" checkboxes do the same.
- The *most telling* pin is the counted one whose loss leaves the point farthest from the story's,
  even if that's nearer than it is now. One that would be refused, or leave no point, is passed over.
- Ties go to the lower number.
- Proved: leaving a pin out or putting it back changes no other pin, and is refused only if its jug
  would have fewer than five. The most telling pin is chosen by the rule above, ties and all, and
  there's none only if every pin is passed over.
- Only tested: which pin a pointer means, and that each control makes the move that it names.

**Every jug keeps at least five counted pins.** A move that would go below that changes nothing, and
"Jug A needs five pins." shows on the picture and in the register until the next move. Scrolling
within the appendix, a tap on no pin and a press of a disabled button aren't moves.
- Proved: every jug starts with five or more, and no move takes one below that.
- Only tested: the message, and that another house starts afresh.

**The second opinion depends only on which pins are counted,** and with all counted, its figures are
the story's. They're rounded as the story's are, so "within" is rounded up. The verdict is the first
of these that applies, before any rounding.

| If | The verdict |
|-|-|
| The paths are parallel, so there's no point | The paths do not meet. |
| A path misses the point by over 50 cm | The paths do not agree. |
| The point isn't behind the start of every spray | Not all three were leaving that point. |
| A speed is 2.1 or less | Not all three were running. |
| The point is within the doorless room's inside width, and at most a meter from the wall's face | It is still that wall. |
| Otherwise | It is somewhere else. |

- Proved: the sprays and the point are the same whatever order the pins went in, and with all
  counted they're exactly the story's. Given those sprays and that point, "The paths do not meet."
  and "It is still that wall." are each the verdict just when the table says.
- Only tested: that the figures are read from every counted pin and from none that's left out, which
  the choice of the most telling pin also relies on. They're compared with a slow fit in generated
  houses. The choice among the other four verdicts is only tested too.

**Nothing that's done there changes a find, a join or a plate.** From 13000 to the foot of the page
is one moment, which resizing keeps. A second opinion lasts for as long as the appendix's chapter mark
is lit. Opening another house counts every pin again.

| Position | What holds |
|-|-|
| Up to 12687 | The pins that were out, a refusal and the address's list are forgotten for good, however the reader got there. The page is as it was on the way down. |
| 12688 to 12999 | They're kept. A click on a pin does nothing, and a button or checkbox brings the appendix before it acts, as it does from any plate. |
| From 13000 | The appendix is open. With reduced motion, that's the position as soon as its mark is lit. |

- Proved: up to 12687, no pin is left out and no refusal is remembered. From 12688 on, scrolling
  keeps both. No pin can be left out before 13000. Leaving pins out changes no find or join.
- Only tested: that the mark is lit from 12688, that the plates are drawn as before, and resizing and
  reduced motion.

**A screen reader hears each change:** the figures, the verdict and which pins are out, with the
register open or shut. The tests read those live regions, and no screen reader has been tried.
Tabbing to either button brings the appendix into sight. At 1280 by 800, 390 by 800 and 800 by 390,
the picture, figures, verdict and both buttons are in sight together, which is only tested.

## A second opinion's link

**The address lists just the pins that are hollow.** While any is left out, it names the house and
lists their register numbers, lowest first, as in `/?house=42&out=53,58,63`. With none out, it has no
list, so scrolling back to plate 12 drops the list too. It follows each change at once,
without scrolling, moving the focus or adding a step to Back. Another house starts with no list.
- Proved: the list has the numbers of the pins that are left out and no others, lowest first.
- Only tested: that the address gets that list and the house's number after each change, and that
  nothing else happens.

**Whoever opens a link sees the pins, figures and verdict that its sender saw,** in any window, with
or without reduced motion. An address with a list opens at the appendix, whether it's loaded, reloaded
or reached by Back or Forward, and the reader carries on as if they had left those pins out. The
numbers may come in any order, a repeat counts once, and the address is then put in its usual form.
An address that names no house means house 1, with a list as without one. The focus starts at the
appendix's heading, so that Tab goes on to its buttons, and an open register is closed.
- Proved: given the same finds, the sender's list leaves out just the sender's pins, and gives exactly
  the same sprays and point.
- Only tested: that a house's number always makes the same finds. A link doesn't carry them, so each
  browser makes them again, and only Chromium has been tried.
- Only tested too: that the page reads the house and the list from the address, and the scrolling, the
  focus, the windows, reloading, Back and Forward.
- Only tried by hand: Back from another site, a tab in the background, and a frame with no height.

**If a link's house can't be found, the reader is told.** An address that gives `house` has to give it
once, in digits alone, from 1 to 999,999. Leading zeros are allowed. Otherwise house 1 opens at its
title with every pin counted, whatever the list, and the address becomes `/?house=1`. The title says
"This link's house could not be found. This is house 1." until the page is reloaded or the reader goes
to another address. Digging house 1 counts as that, and scrolling or leaving pins out doesn't.
- Proved: of what an address gives for `house`, just those are accepted, each as the house that it
  names. With any other, the reader starts at the title and no pin is left out.
- Only tested: picking `house` and `out` from the address, the message, and the new address.

**If a list can't be used, none of it is.** That's when `out` is given more than once, an item isn't
the number of one of that house's finds, in digits alone, or a jug would have fewer than five pins.
The appendix opens with every pin counted, and "This link's pins could not be left out." shows where a
jug's refusal would, for as long. The address then has no list.
- Proved: with a good house, a list is refused in just those cases, and then no pin is left out. Any
  other leaves out just the pins that it names. So no link takes a jug below five.
- Only tested: the message, and how long it stays.

**A link without a list opens at the title,** with every pin counted. An empty list is no list, and is
dropped from the address. This is only tested.

**Back, Forward and a reload return to the position at which a house was left,** whatever the window's
size is now, unless its address has a list. Two visits to one house each keep their own place. The
places are kept in the tab's own storage, and go when it's closed.
- The limit: where the place can't be known, Back and Forward open at the title, or leave it to the
  browser if the address has a `#` fragment. That's when the browser refuses that storage, or it has
  been cleared, and the page has been loaded again since. In a browser that lacks the Navigation API
  it's always so, and after a reload too.
- Only tested: all of this. Shuffled scrolls, pins, resizes, reloads and houses are compared with a
  plain list of visits. Back from another site and a browser without that API were only tried by hand.

## Known limits

- In the smallest windows, such as 320 by 454, 390 by 390 and 568 by 270, a link's verdict starts out
  of sight.
- Shift+Tab from the appendix's first button goes to the trial, and so counts every pin again.
- After a link, "Another house", Back and Forward, Tab jumps from the title to the appendix.
- An open register stays open on Back to an address with no list, and then lists that house's finds.
- On a phone, a tap on a shard gives no measurements.

## The code

It's all in site/src. Only reading.stet, places.stet, app.stet and views/ have vars or views.

| | |
|-|-|
| past/ | Builds a house, and throws, paints, breaks and scatters three jugs |
| study/ | Measures the finds, matches their edges, reads the sprays and gives a second opinion |
| story/ | The timeline, the captions, what the reader can do, and their link |
| picture/ | The camera, the card model, and where each shard is at each position |
| reading.stet | The page's state |
| places.stet | Where each step of the tab's history was left |
| views/ | The HTML and SVG |

The page uses Stet's look, tooltips, dialog and data table. It leaves out extra/zoomable, because
the scroll moves the camera, and extra/sortable, because the trial's drag puts nothing in order.
It leaves out toasts too, because a refusal has to stay until the reader's next move and go with it.
