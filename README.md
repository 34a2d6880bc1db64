# Greenhouse Hoop Bender

Pull a rain shelter's hoop into shape while its pipe stays the same length. The page turns your
sketch into straights and arcs that your bending forms can make, fits racks and aisles under the
result, and prints the pipe's marks and the cover's width.

It's a web page with no server, written in Stet. Stet's pages are experimental, and this one has only
been tried in Chromium.

    stet run --watch    # serves it at http://127.0.0.1:8080
    stet test           # runs the tests, most of the page's in Chromium
    stet prove          # proves the claims
    stet release        # writes the site to site/dist

## Using it

1. Enter your pipe's length and the radius of each of your forms.
2. Pick a shape, and drag its handles. Spreading the feet lowers the hoop, raising the peak draws the
   feet in, and a fuller shoulder lowers the peak. Arrow keys move a handle by 10 mm, or by 100 with
   Shift, and Escape cancels a drag. You can also type a width or a height.
3. Under **Racks and cover**, set the racks, the aisles, the margin and the open sides.
4. **Fit more lettuce** tries 192 symmetric shapes at the same width, and keeps one if it holds more
   tiers. **Watch it bend** plays the bends in order.
5. **Print sheet**, or **Copy link**. The design is saved in your browser, and Undo takes back a change.

The dotted line is your sketch, and the solid one is the pipe. The racks, the cover and the picture's
dimensions are all worked out from the pipe, as its rounded marks give it.

## The rules

**Proved,** for every design that the page can hold:

- The marked pieces add up to the pipe's length in whole millimeters. Each starts where the last one
  ends, and no mark is off the pipe.
- Every arc is bent on one of the forms that you listed.
- A rack is counted only if both of its top corners are inside the hoop's outline, and no point on or
  beyond that outline is nearer to them than your margin plus half the pipe's diameter.
- Every rack has the size and the number of tiers that you allowed, stands beside an aisle, and
  overlaps no aisle and no other rack. Every aisle has the width that you asked for, and passes a
  check of its headroom against the same outline.

The searches for bends and for racks only propose. Small proved functions, in `plan.stet` and
`layout.stet`, check each proposal every time. So the proofs say that what's shown keeps the rules,
and not that anything will be found, or that no calculation can panic.

**Only tested:**

- That the outline is the hoop's. It's a polygon that's traced from the marks in floating point, at
  most about a quarter of a millimeter inside the arcs. Generated designs check each rack against the
  true arcs.
- That the sketch keeps the pipe's length however it's pulled, and that the pipe follows the sketch.
- That there's a plan whenever a form's radius is under half the pipe's length.
- That no other row holds more racks, which is compared with a slow search.
- The cover's width, and the turns, chords and clearances on the sheet.
- All that the page draws and prints. One test reads the printed marks, bends a pipe by them a
  millimeter at a time, and compares that with the figures, the racks, the cover and the picture.

**Not covered:** the page knows nothing of wind, snow or the pipe's strength.

## What the brief left open

- Lengths and radii are along the middle of the pipe. A form's radius is the one that it leaves in
  the pipe after springback, so measure a test bend. The whole pipe is above the deck.
- Racks are counted across one cross-section. The row with the most racks wins, then the one with the
  most tiers, and then the one with the fewest aisles. A rack's bottom corners keep the margin too.
- An aisle lies between the feet, and needs its headroom over its middle 300 mm.
- A bend is left out if it would hardly bring the pipe nearer to the sketch. If the forms are too wide
  for a sketch, it's eased toward a shallow arch until they can make it. The page warns when the pipe
  is over 100 mm from the sketch.
- The cover is measured over the outside of the pipe, between the open sides, plus two hems, and is
  rounded up.
- The page warns of pooling rain when over a meter of pipe is within 5° of level. That's a rule of
  thumb, and **Fit more lettuce** passes over such shapes.

## The code

`site/src/rules/` has no vars or views. A design goes through it in this order:

| Files | What they do |
|-|-|
| `design`, `measures`, `shape` | Hold what the grower chose. A shape has proportions but no size |
| `sketch`, `pulling` | Scale a shape to the pipe, and make it give way to a handle |
| `bend`, `fitting`, `marking`, `plan` | Choose the bends, and round them to marks |
| `hoop`, `outline` | Trace those marks, and decide exactly what clears them |
| `packing`, `layout`, `cover` | Fit the racks, the aisles and the film |
| `shelter`, `improving` | Put all of that together, and look for a better shape |

`workshop.stet` has the page's state, and `scene/`, `settings/` and `sheet/` draw it.

The page uses Stet's look, data tables, tabs, range slider, toasts, tooltips, shortcuts, undo and icons.
It leaves these parts:

- `MultiSelect`, for the forms. It picks text from suggestions, and a form is a number that's typed,
  checked and kept in order, with no list to pick it from.
- `extra/zoomable` and `extra/gestures`. They pan and zoom a picture, and this one has to hold its scale
  while a handle is pulled.
- `extra/panes`, since the settings need only one width, and go under the picture on a phone.
