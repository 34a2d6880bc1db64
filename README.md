# Greenhouse Hoop Bender

This page is for a grower who bends rain shelters from pipe. You pull a hoop into shape while its pipe
stays the same length. The page turns your sketch into straights and arcs that your bending forms can
make, fits racks and aisles under the result, and prints the pipe's marks and the cover's width. If your
pipe comes in shorter lengths, it also places the joints and works out your order.

It has no server, and is written in Stet. Stet's pages are experimental, and this one has only been
tried in Chromium.

    stet run --watch    # serves it at http://127.0.0.1:8080
    stet test           # runs the tests, most of the page's in Chromium
    stet prove          # proves the claims
    stet release        # writes the site to site/dist

## An example

Say that you need twelve hoops, 5 m wide, and that pipe is sold in 6 m lengths. The page starts with
five bends, a 200 mm sleeve, and forms of 300, 600, 1,000, 1,500 and 2,200 mm. Leave those as they are.

1. Choose **Gable**.
2. Set **Pipe length** to 9000, and then **Width** to 5000.
3. Set **Bought length** to 6000, **Hoops** to 12 and **Saw cut** to 3.

The hoop holds 5 racks with 22 tiers, and its finished feet are 5,000 mm apart. The sheet gives these bends:

| Section | From | To | Form |
|-|-|-|-|
| 1, which is 3,258 mm long | 1697 | 2020 | 300 |
| | 2961 | 3158 | 2200 |
| 2, which is 5,742 mm long | 866 | 1618 | 1000 |
| | 2584 | 2781 | 2200 |
| | 3722 | 4045 | 300 |

The order is for 24 lengths and 12 sleeves, with offcuts of 255 and 2,739 mm. The film is 8,150 mm wide,
and is clipped at 600 on section 1 and 5142 on section 2. Now press **Fit more lettuce**, and the page says
"Now 23 tiers at this width, up from 22." **Print sheet** gives you the marks to take to the bench.

For your own shelter, list your forms, and fill in **Racks and cover**. The dotted line is your sketch, so
drag its handles, or type a width or a height. Arrow keys move a handle by 10 mm, or by 100 with Shift, and
Escape cancels a drag. The solid line is the bent pipe, and **Watch it bend** plays its bends in order.

## The rules, and how each is checked

A *proved* rule holds for every design that the page can hold. The others are only tested, and a few of
their tie-breaks are only held in place by checksums of over 1,000 designs' answers.

Bends, joints, cuts and racks come from searches, and a proved check looks at each answer on every call.
So the proofs say that an answer keeps the rules. They don't say that one will be found, that it's the
best, or that no calculation can panic. Nor do they say that the pipe follows your sketch or lands at the
Width, so go by the sheet's figure for the finished feet.

Tracing the pipe from its marks is only tested, and so is all that the page draws and prints. Tests bend a
pipe by the sheet's marks, a millimeter at a time, and compare it with the figures, the turns, the chords,
the racks, the cover and the picture. Each setting's limits are checked as the page runs, whether it's
typed, saved or in a link.

### The sketch

It's proved that pulling a shoulder leaves the Width the same. That's checked on every pull, and one that
failed the check would change nothing. These rules are only tested:

- The sketch keeps the pipe's length. Spreading the feet lowers it, raising the peak draws the feet in, and a
  fuller shoulder lowers the peak.
- A shoulder follows the pointer or the keys, and the peak gives way, however far it has to move. When the
  height is 0.22 or 1.1 times the width, the peak can go no further, and the shoulder stops short.
- The roundness sliders and **Keep both sides the same** keep the Width too. Where the peak can give way no
  further, they still take effect, and the Width changes by what's left over.
- A handle that can't move the way that it's pulled changes nothing, and isn't a step for Undo.

### The marks

The whole pipe is above the deck, and lengths, chords and the finished feet are measured at its middle. So
is a form's radius, after springback, and that's best taken from a test bend. The page says how to measure,
beside the forms and on the sheet. These rules are proved:

- The marked pieces add up to the pipe's length in whole millimeters. Each starts where the last one ends,
  and no mark is off the pipe. The sheet has a row for each, with its marks, length and radius.
- Every arc is bent on one of your forms, and is at least 80 mm long, so that the form can grip it. There
  are no more arcs than **Most bends**.
- A symmetric sketch gets the same bends from either foot, to within 1 mm, joined or not. That's checked on
  every call. Its joints needn't match.

A roof's width can't change, so the feet come before nearness to the sketch. A hoop *misses* if its finished
feet are over 50 mm from the Width, as both are shown. Its nearness is the page's "within N mm" figure. These
rules for a one-piece hoop are only tested:

- With Most bends at 1, the bend is at most a half turn, and puts the feet at the Width as nearly as
  whole-millimeter marks allow. That's usually a few millimeters, but can be 45 with the longest pipe on the
  tightest form. A symmetric sketch has the bend exactly in the middle. A lopsided one has it about where the
  pipe is nearest, with neither leg leaning out past its foot.
- That bend is on the form that's nearest to the sketch, of those that can reach the Width, and a tie goes to
  the wider. If none can, the feet land as near as any form allows, so no form is too wide for one bend.
- With more bends, the pipe is *fitted* to the sketch, and a bend is left out if it would hardly help. A fit
  that leaves an arc under 80 mm is tried again with fewer bends. If the forms are too wide for the sketch,
  it's eased toward a shallow arch until they can make it.
- A hoop doesn't miss if a lower Most bends, or removing your widest forms one after another, gives one that
  doesn't. Nor is it over 50 mm farther from the sketch than a lower Most bends gives, unless that one misses
  and this one doesn't. A fit is only replaced if it breaks one of those two rules, by the nearest such hoop.
- If there's no fit at all, a lower setting's hoop is used unless it misses. Otherwise the page says that
  the forms are too wide. Any form whose radius is under half the pipe's length gives a hoop, and with one
  of up to half the Width it doesn't miss.
- With 7,500 mm of pipe, the starting forms and five bends, each starting shape is followed to within 50 mm.

### The warnings

These are only tested:

- The page warns just when a hoop misses, joined or not, on screen and on paper. It gives both figures, and
  suggests a form of half the Width or less. If you have one, the joints moved the feet, so it suggests a
  longer bought length.
- It warns when any part of the pipe is over 100 mm from the sketch, or the other way round.
- It warns of pooling rain when over a meter of pipe is within 5° of level, which is a rule of thumb.

### The joints

While **Bought length** is blank, a hoop is one piece. Otherwise it's built from sections, which butt over
inner sleeves. These rules are proved:

- The sections add up to the pipe, and each is from 500 mm up to the bought length. A joint is at a whole
  millimeter, with half a sleeve of straight pipe on each side, rounded up.
- A section's rows add up to its length, and each bend among them is a whole bend of the hoop, on its form
  and at its marks. Those, and the cover's clips, are measured from the section's end nearer the left foot.
  A clip at a joint belongs to the earlier section.
- The bends are only changed when no room for joints is found between the one-piece hoop's. The finished
  feet then stay within 15 mm of that hoop's, which is checked on every call.
- The page doesn't give up if removing your widest forms, one after another, gives a one-piece hoop in which
  it finds room for joints, with the feet within those 15 mm.

These are only tested, the first against slow searches of every millimeter and every way to cut:

- Room for joints is found whenever the marks have it, in the fewest sections. The joints go where all the
  hoops take the fewest lengths, which is the true fewest for up to three sections, and the best found for more.
- Of joints that take equally few lengths, the most uneven sections win, since they leave longer offcuts. So
  the joints may move when **Hoops** or **Saw cut** changes. Every bend is on some section's table.
- The page says when it has changed the bends. It takes the nearest hoop that it finds, even if that takes
  more sections or lengths. Marks that it slides leave no leg leaning out by over a tenth of a degree.
- That hoop is at least as near as any joined one that removing your widest forms gives, with the feet within
  the 15 mm, even if that one's bends were changed too.
- If no way is found, the page shows the one-piece hoop, with its racks and the film's width. A warning gives
  a bought length that would do, in place of the marks, the strip, the clips and the order. **Watch it bend**
  gives no marks either.

### The order

The saw takes **Saw cut**, from 0 to 10 mm, after each section. After a length's last section it takes only
what's there, so a section may be a whole length. Nothing is allowed for squaring an end or cutting the
sleeves. These rules are proved:

- The order yields exactly the sections of all your hoops. When a line's sections are sawn off one after
  another, none comes out short, and what's left is the line's offcut.
- Saw cut changes no bend, rack or aisle, and neither the cover's width nor where it's clipped along the hoop.
  It may take more lengths, since sections only share one if there's room for the saw between them.

The printed cuts, and the totals of lengths and sleeves, are only tested. A length may serve several hoops.
Lengths that are cut alike share a line, and sections of one size count as alike, as in "section 1 or 3".
The order says how much it allowed for the saw, unless that's 0.

### The racks, the aisles and the cover

These, and the picture's dimensions, come from the pipe as its rounded marks give it. Racks are counted
across one cross-section, against the hoop's *outline*, a chain of short straight lines that stands for the
middle of the pipe. These rules are proved:

- The outline is traced from the sheet's marks. It starts at the left foot, and has no gaps.
- A rack is counted only if all of it, top and bottom corners included, is inside the outline by your margin
  plus half the pipe's diameter.
- Every rack has the size and the tiers that you allowed, stands beside an aisle, and overlaps no aisle or
  other rack. Every aisle has the width that you asked for. Its floor, and the headroom over its middle
  300 mm, are inside the outline by half the pipe's diameter.
- The sheet has a row for each rack and aisle, placed from the middle of the left foot. A rack that's put
  there has at least its row's clearance at both top corners, and that's at least your margin.

These are only tested:

- The outline is at most about a quarter of a millimeter inside the pipe's arcs, and a micrometer outside
  them. A clearance is within 1.25 mm of the true one, and aisles don't overlap.
- The row with the most racks wins, then the one with the most tiers, and then the one with the fewest
  aisles. That's compared with a slow search, under hoops that hold a few racks.
- The cover is measured over the outside of the pipe, between the open sides, plus two hems, and is rounded up.

### Fit more lettuce

It's proved that a press changes nothing but the shape, and only for more tiers. It keeps the finished feet
to within 15 mm, and never picks a shape that can't be joined. Both are checked for each shape.

That it finds a better shape is only tested. It tries 192 symmetric ones, each at up to four widths, so the
Width may change to suit. It passes over those that may pool rain. Tiers decide, even at the cost of a rack.

### Saving and sharing

Your design is saved in the browser, and Undo takes back a change. **Copy link** shares it, and a design or
link that has no Saw cut opens with 0. A link opens in place of your design, which stays under **Designs set
aside** until you discard it. Opening one from that list sets the other aside in turn.

It's proved that setting a design aside adds it to the list, unless it's the starting one, and keeps all the
others, and that discarding one removes no other. The rest is only tested, such as that the list is still
there after a reload and in other tabs.

## Known limits

The page knows nothing of wind, snow or the pipe's strength. The owner hasn't yet decided whether to mend
the limits below.

- A longer bought length can do worse than a shorter one. Round, with only a 2,000 mm form and three bends,
  finds no way from 2,500 mm lengths, but does from 2,400.
- With four sections or more, an order may have a spare length. Round, with 12,000 mm of pipe in 2,000 mm
  lengths, orders 61 where 60 would do.
- With the browser's storage nearly full, opening a link can lose your own design.
- A chord can't tell a slight bend from straight pipe. Two of Gable's bends have a length and a chord of 246 mm.
- Designs that are set aside read the same unless their pipe length, width or height differs.

## The code

`site/src/rules/` has no vars or views. There, a *width* is between the sketch's feet, and a *span* is between
the bent pipe's. A design goes through it in this order:

| Files | What they do |
|-|-|
| `design`, `measures`, `shape` | They hold what the grower chose. A shape has proportions but no size. |
| `sketch`, `pulling` | They scale a shape to the pipe, and make it give way to a handle. |
| `bend`, `fitting`, `one_bend`, `marking`, `plan` | They fit the bends for each limit on their number, and round them to marks. |
| `stages`, `one_piece` | They fit again without the widest forms, and choose the one-piece hoop. |
| `zones`, `jointing`, `sections` | They find where joints can go, and choose the best. |
| `cutting`, `order` | They cut the bought lengths into the sections of all the hoops. |
| `rebending`, `loose_marks`, `refitting`, `least_squares` | They change the bends, when those leave no room for joints. |
| `geometry`, `hoop`, `outline` | They trace the marks, and decide exactly what clears them. |
| `packing`, `layout`, `cover` | They fit the racks, the aisles and the film. |
| `shelter`, `improving` | They put all of that together, and look for a better shape. |
| `shelf` | It keeps the designs that were set aside. |

`workshop.stet` has the page's state, and `scene/`, `settings/` and `sheet/` draw it. `sheet/rows.stet` has no
views, and holds the claims about the sheet's numbers.

Tests are beside what they test, and `example.tests` runs the example above. `rules/pinned.tests` has the
checksums, and says what to do when one fails. The slow models in `rules/slow_joints.tests` and
`sheet/by_hand.tests` call none of the code that they check.

The page uses Stet's look, data tables, tabs, range slider, toasts, tooltips, shortcuts, undo and icons. It
leaves these parts:

- `MultiSelect` picks text from suggestions, but a form is a number that's typed, checked and kept in order.
- `extra/zoomable` and `extra/gestures` pan and zoom, but this picture has to hold its scale during a drag.
- `extra/panes` isn't needed, since the settings have one width, and go under the picture on a phone.
