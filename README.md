# Three Jugs, Dropped Together

An invented excavation, told by scrolling. Some ninety shards lift off the floor of a card model,
sort themselves by thickness, curve and broken edge, and close up into three jugs. Where they lay
then shows which way their carriers were going, how fast, and what from.

Scroll, or use the chapter marks. Point at a shard for its measurements. At plate 6, drag a doubtful
piece to a gap, or use the buttons. The register at the end lists every find. Each number makes its
own house, as in `/?house=42`.

It's written in Stet, whose pages are experimental, and it has only been tried in Chromium.

    stet run --watch    # serves the page, and needs Node 22.15 or later
    stet prove          # proves the claims
    stet test           # runs the tests, many of them in Chromium
    stet release        # writes the site to site/dist

## The rules, and how they're kept

The proofs are about calls that return. Nothing is proved about panics in general, or about what the
views draw.

**The shards really are broken from those jugs.** This is tested. The pieces cover each jug once,
each break lies along just one other, and shards that are joined did touch.

**Each shard fits in exactly one place.** Shards have no labels, and are matched by their edges.
- Proved: in any house that's shown, each measured edge fits one other and no more. A shard fills
  its own gap and no other. No join is made up, and joined shards are grouped together.
- Proved: while the trial is open, it takes the right shard, once, and never takes a wrong one.
- Only tested: measuring the edges, that no join is missed, and that the groups are the three jugs.
- Breaks under 12 mm aren't measured. Edges decide a shard's jug and its neighbors, but it's drawn
  on that jug from the shape that it was cut with.

**Every figure is worked out from the finds.** The study is given the house and its shuffled finds,
and nothing about the carriers. This is tested. Page tests measure the pins as they're drawn, fit
their own lines and meeting point, add up the register, and compare all that with the captions. The
speeds assume a friction of 0.25, as the page says. The distance to a door also uses the house.

**All three were running, from the wall of a room with no door.** The running and the meeting point
are checked for every house as it's made, and a dig that fails is invented again. The sprays are
drawn again until they point back at that wall, too. That this ends, and that the room has no door,
are only tested.

**Each match ties a thread.** It's proved that a join is only given a thread once both of its shards
are in place. That every join gets one, between the right pins, is tested.

**Scrolling back undoes everything exactly.** The picture follows from the house, the scroll
position and what was tried in the trial. It's proved that away from the trial, the record of the
reader is the position alone. So a try lasts only until you scroll away from it, in either
direction. A page test compares every shape's box at 26 places, going down and coming back.

## The code

It's all in site/src. Only reading.stet, app.stet and views/ have vars or views.

| | |
|-|-|
| past/ | Builds a house, and throws, paints, breaks and scatters three jugs |
| study/ | Measures the finds, matches their edges and reads the sprays |
| story/ | The timeline, the captions and the rules of the trial |
| picture/ | The camera, the card model, and where each shard is at each position |
| reading.stet | The page's state |
| views/ | The HTML and SVG |

The page uses Stet's look, tooltips, dialog and data table. It leaves out extra/zoomable, because
the scroll moves the camera, and extra/sortable, because the trial's drag puts nothing in order.
