# Greenhouse Hoop Bender

Pull a rain shelter's hoop into shape while its pipe stays the same length. The page turns your
sketch into straights and arcs that your bending forms can make, fits racks and aisles under the
result, and prints the pipe's marks and the cover's width. If your pipe comes in shorter lengths, it
also places the joints and works out your order.

It's a web page with no server, written in Stet. Stet's pages are experimental, and this one has only
been tried in Chromium.

    stet run --watch    # serves it at http://127.0.0.1:8080
    stet test           # runs the tests, most of the page's in Chromium
    stet prove          # proves the claims
    stet release        # writes the site to site/dist

## Using it

1. Enter the whole hoop's pipe length and the radius of each of your forms. To build it from sections,
   enter the **Bought length**, the **Sleeve**, how many **Hoops** you need and your **Saw cut**.
2. Pick a shape, and drag its handles. Spreading the feet lowers the hoop, raising the peak draws the
   feet in, and a fuller shoulder lowers the peak. Arrow keys move a handle by 10 mm, or by 100 with
   Shift, and Escape cancels a drag. You can also type a width or a height.
3. Under **Racks and cover**, set the racks, the aisles, the margin and the open sides.
4. **Fit more lettuce** tries 192 symmetric shapes at the bent pipe's width, and keeps one if it holds
   more tiers. **Watch it bend** plays the bends in order.
5. **Print sheet**, or **Copy link**. The design is saved in your browser, and Undo takes back a change.
6. A link opens in place of your design, which is kept under **Designs set aside** until you discard
   it. Opening one from that list sets the other aside in turn.

The dotted line is your sketch, and the solid one is the pipe. The racks, the cover and the picture's
dimensions are all worked out from the pipe, as its rounded marks give it.

## The rules

On a roof, the width is the one thing that a grower can't change. So:

- **With Most bends at 1, the feet come first.** The bend is at most a half turn, and puts the feet at the
  sketch's width, as nearly as whole-millimeter marks allow. That's usually a few millimeters, but
  can be 45 with the longest pipe on the tightest form.
  - A symmetric sketch has it exactly in the middle of the pipe. A lopsided one has it about where the
    pipe comes nearest to the sketch, with neither leg leaning out past its foot.
  - Of the forms that can reach that width, the one with the least "within N mm" figure is used, and a
    tie goes to the wider.
  - If none can, the feet land as near as any form allows. So no form is too wide for one bend.
- **With more bends, the feet still come before nearness to the sketch.** They land within 50 mm of the
  Width whenever a lower Most bends, or removing your widest forms one after another, would put them
  there. A fit that misses is replaced by the one of those hoops that's nearest to the sketch.
- **More bends never spoil a one-piece hoop.** Its "within N mm" figure is at most 50 mm above what any lower
  Most bends gives, unless that misses the Width by over 50 mm and this one doesn't. A fit that's farther
  is replaced by the nearest of those hoops. A fit that keeps both these rules is never replaced.
- **The page warns when the finished feet are over 50 mm from the Width,** as both are shown, on screen and
  on paper. It gives both figures and says what to try, whether or not the hoop is joined.
- **Fit more lettuce keeps the finished feet,** as the sheet gives them, to within 15 mm. The sketch's
  width may change to suit, and each shape is tried at up to four. If none holds more, nothing changes.
  Tiers decide, even at the cost of a rack.
- **A shoulder never moves the sketch's feet.** The peak gives way, even if it moves much farther than the
  shoulder. When the height is 0.22 or 1.1 times the width it can go no further, and the shoulder stops short.
- **The roundness sliders and Keep both sides the same keep the Width too.** Where the peak can give
  way no further, they still take effect, and the Width changes by what's left over.
- **The page says how to measure,** beside the forms and on the sheet. A radius is to the middle of the
  pipe, after springback, and is best taken from a test bend. Chords and the finished feet are measured
  at the middle of the pipe, and racks and aisles are placed from the middle of the left foot.

With a **Bought length**, each hoop is built from sections. While it's blank, the hoop is one piece.

- **A section is from 500 mm up to the bought length.** Sections butt over an inner sleeve. A joint is at a
  whole millimeter, with half a sleeve of straight pipe on each side, rounded up.
- **The one-piece marks stay if they can be joined,** in the fewest sections. The joints then go where all
  the hoops take the fewest lengths: the true fewest for up to three sections, and the best found for more.
- **Otherwise the bends are changed,** and the page says so. The new ones keep to your forms and Most bends,
  put the finished feet within 15 mm of the one-piece hoop's, and are the nearest to the sketch that were
  found. Whatever joined hoop the page gives once your widest forms are removed, one after another, counts
  as a way if its feet are within those 15 mm, even if its bends were changed too.
- **A symmetric sketch gets the same bends from either foot,** to within 1 mm, joined or not. Its joints
  needn't match. A lopsided hoop doesn't count as a way to join it.
- **If no way is found,** the picture and the figures show the one-piece hoop, and a warning replaces the
  marks and the order. Fit more lettuce never picks such a shape.
- **Each section's marks are from its end nearer the left foot,** and so are the cover's clips. A clip at
  a joint belongs to the earlier section.
- **The order** gives the lengths and sleeves to buy, and how to cut each length. Lengths that are cut
  alike share a line. A length may serve several hoops.
- **The saw takes Saw cut, from 0 to 10 mm, after each section.** After a length's last section it takes
  only what's there, so a section may be a whole length. Each offcut is what's left after the saw.
  Above 0, the order says how much it allowed. It's 0 in older designs and links.
- **Saw cut never changes the bends, the racks or the cover's width.** But sections only share a length
  if there's room for the saw between them, so it may move the joints, or take more lengths.

**Proved,** for every design that the page can hold.

The marks:

- The marked pieces add up to the pipe's length in whole millimeters. Each starts where the last one
  ends, and no mark is off the pipe.
- Every arc is bent on one of the forms that you listed, and is at least 80 mm long, so that a form can
  grip it. There are no more arcs than **Most bends**.
- The sheet's table of marks has a row for each piece, with its marks, length and radius.
- A symmetric sketch gets the same bends from either foot, to within 1 mm, joined or not. That's checked
  on every call.

The joints and the order:

- A hoop's sections add up to its pipe length, each is from 500 mm up to the bought length, and no
  sleeve reaches into a bend.
- A section's rows add up to its length, and each bend among them is a whole bend of the hoop, on its
  form and at its marks. A clip is given on the section that holds it, or at a joint on the earlier one.
- The order yields exactly the sections of all your hoops. Saw a line's sections off one after another,
  with your Saw cut: none comes out short, and what's left is the line's offcut. The printed list of
  cuts, and the totals of lengths and sleeves to buy, are only tested.
- Changing Saw cut changes no bend, no rack or aisle, and neither the cover's width nor where it's
  clipped along the hoop.
- The bends are only changed when you've set a Bought length, and no room for joints is found between
  the one-piece hoop's bends. The finished feet then stay within 15 mm of that hoop's, which is checked
  on every call.
- The page doesn't give up if removing your widest forms gives a one-piece hoop in which it finds room
  for joints, with the feet within those 15 mm. That's only part of the rule above. A hoop whose bends
  would have to be changed as well, and how near the sketch the answer is, are only tested.

The racks and aisles, which are measured against the hoop's *outline*, a chain of short straight lines
that stands for the middle of the pipe:

- The outline is traced from the marks on the sheet. It starts at the left foot, and has no gaps.
- A rack is counted only if all of it, top corners included, is inside the outline by at least your
  margin plus half the pipe's diameter.
- The sheet has a row for each rack and aisle. A rack that's measured out from the left foot as its row
  says has at least the row's clearance at both top corners, and that's at least your margin.
- Every rack has the size and the number of tiers that you allowed, stands beside an aisle, and
  overlaps no aisle and no other rack. Every aisle has the width that you asked for. Its floor, and the
  headroom over its middle 300 mm, are inside the outline by half the pipe's diameter.

Changing a design:

- **Fit more lettuce** changes nothing but the shape, and only for more tiers. One press changes the
  distance between the finished feet by no more than 15 mm, and never picks a shape that can't be
  joined. Both are checked for each shape.
- Pulling a shoulder leaves the sketch's Width the same. That's checked on every pull, and one that
  failed the check would change nothing.
- Setting a design aside adds it to the list, unless it's the starting one, and keeps all the others.
  Discarding one removes no other. Saving that list in the browser is only tested.

**Where the proofs stop.** Bends, joints, cuts and racks come from searches, and a proved check looks at
each answer on every call. So the proofs say that an answer keeps the rules above. They don't say that
one will be found, that it's the best, or that no calculation can panic. Nor do they say that the pipe
follows your sketch, or that its feet land at the sketch's Width, so go by the sheet's figure for the
finished feet. They don't cover the arithmetic that traces the pipe from its marks, or how the page draws
and prints its answers and its warnings.

**Checked as the page runs:** the limits on each setting, whether it's typed, saved or in a link.

**Only tested:**

- That the tracing is right, so that the outline is the bent pipe's. It's a polygon that's at most about
  a quarter of a millimeter inside the arcs, and its rounding may put it a micrometer outside them.
- The cover's width and marks, the turns and the chords, that a clearance is within 1.25 mm of the true
  one, and that aisles don't overlap each other. For these and the tracing, `sheet/by_hand.tests` bends
  a pipe by the sheet's rows a millimeter at a time, for generated designs in which every choice varies.
- That the sketch keeps the pipe's length however it's pulled, and that the pipe follows each starting
  shape to within 50 mm, with 7,500 mm of pipe, the starting forms and five bends.
- That a shoulder follows the pointer or the keys, as far as the peak lets it.
- That there's a plan whenever a form's radius is under half the pipe's length, whatever **Most bends** is.
- Where one bend puts the feet, and which form it uses. That's compared with every bend in the middle of
  the pipe, for generated designs. Its place for a lopsided sketch is compared with others for Windward.
- That the feet land at the Width whenever fewer bends or forms would, that more bends never spoil a hoop,
  and that a fit is only replaced for those reasons. Each of 300 generated designs is compared with itself
  at the other settings. Any form of up to half the Width puts the feet within 50 mm of it.
- That the page warns just when the feet are over 50 mm from the Width.
- That saved designs keep their marks, and with them their racks and cover or their joints and order, by
  checksums of over 1,000 designs. Another 109, whose bends are changed for the joints, can still be joined.
- That room for joints is found whenever some marks have it, in the fewest sections, and for up to three
  in the fewest lengths, with a saw cut or without. Those are compared with slow searches of every
  millimeter and of every way to cut. Four sections are compared on a 100 mm grid.
- That changed bends are at least as near the sketch as any joined hoop that removing the widest forms
  would give, with the feet within the 15 mm.
- That every bend is on some section's table.
- That the roundness sliders and **Keep both sides the same** keep the Width.
- That no other row is better. That's compared with a slow search, which starts a row every 97 mm, under
  two fixed hoops and under generated ones that hold up to five racks.
- That **Fit more lettuce** finds a better shape, and passes over flat tops.
- How far the pipe is said to be from the sketch.
- That a link sets your design aside, and that it's still there after a reload and in other tabs.
- All that the page draws and prints. Tests read the printed marks, bend a pipe by them in the same way,
  and compare that with the figures, the racks, the aisles, the cover and the picture. They use the
  starting settings, and those of two farms that have changed every one.

**Not covered:** the page knows nothing of wind, snow or the pipe's strength.

## What the brief left open

- Lengths are along the middle of the pipe. The whole pipe is above the deck.
- Racks are counted across one cross-section. The row with the most racks wins, then the one with the
  most tiers, and then the one with the fewest aisles. A rack's bottom corners keep the margin too.
- An aisle lies between the feet, and needs its headroom over its middle 300 mm.
- With **Most bends** at 2 or more, a bend is left out if it would hardly bring the pipe nearer to the
  sketch. If the forms are too wide for a sketch, it's eased toward a shallow arch until they can make it.
- A fit that leaves an arc under 80 mm is tried again with fewer bends. If no eased shape gives a plan,
  the corners are pressed down as far as it takes to use just the pipe.
- If Most bends is 2 or more and there's no fit at all, a lower setting's hoop is only used if its feet land
  within 50 mm of the Width. Otherwise the page says that the forms are too wide.
- The warning about the feet suggests a form of half the Width or less, which always brings a one-piece
  hoop's feet in. If you have one already, the joints moved the feet, and it suggests a longer bought length.
- The page warns when any part of the pipe is over 100 mm from the sketch, or the other way round.
- The cover is measured over the outside of the pipe, between the open sides, plus two hems, and is
  rounded up.
- Removing the widest forms only counts as a way to join a hoop if it keeps the feet within the 15 mm.
- Among changed bends, the least "within N mm" figure wins, even if it takes more sections or lengths.
  Marks that are slid for the joints leave no leg leaning out by more than a tenth of a degree.
- Of joints that take equally few lengths, the most uneven sections win, since they use more lengths
  whole and leave longer offcuts. So the joints may move when **Hoops** or **Saw cut** changes.
- The saw is only allowed for after a section. Nothing is taken to square a bought length's end, or to
  cut the sleeves.
- Sections of the same length are the same cut, so they share a line of the order, as "section 1 or 3".
- A hoop that can't be joined has no strip and no clip marks either, and **Watch it bend** gives no marks.
  The sheet keeps its racks and the film's width. The warning gives a bought length that would do.
- A handle that can't move the way that it's pulled changes nothing, and isn't a step for Undo.
- The page warns of pooling rain when over a meter of pipe is within 5° of level. That's a rule of
  thumb, and **Fit more lettuce** passes over such shapes.

## The code

`site/src/rules/` has no vars or views. A design goes through it in this order:

| Files | What they do |
|-|-|
| `design`, `measures`, `shape` | Hold what the grower chose. A shape has proportions but no size |
| `sketch`, `pulling` | Scale a shape to the pipe, and make it give way to a handle |
| `bend`, `fitting`, `one_bend`, `marking`, `plan` | Fit the bends for each limit on their number, and round them to marks |
| `one_piece` | Chooses among those fits, and those of fewer forms |
| `zones`, `jointing`, `sections` | Find where joints can go, and choose the best |
| `cutting`, `order` | Cut the bought lengths into the sections of all the hoops |
| `rebending`, `draft`, `refitting`, `least_squares` | Change the bends, when they leave no room for joints |
| `hoop`, `outline` | Trace those marks, and decide exactly what clears them |
| `packing`, `layout`, `cover` | Fit the racks, the aisles and the film |
| `shelter`, `improving` | Put all of that together, and look for a better shape |
| `shelf` | Keeps the designs that were set aside |

`workshop.stet` has the page's state, and `scene/`, `settings/` and `sheet/` draw it. `sheet/rows.stet`
has no views either, and holds the claims about the sheet's numbers.

The page uses Stet's look, data tables, tabs, range slider, toasts, tooltips, shortcuts, undo and icons.
It leaves these parts:

- `MultiSelect`, for the forms. It picks text from suggestions, and a form is a number that's typed,
  checked and kept in order, with no list to pick it from.
- `extra/zoomable` and `extra/gestures`. They pan and zoom a picture, and this one has to hold its scale
  while a handle is pulled.
- `extra/panes`, since the settings need only one width, and go under the picture on a phone.
