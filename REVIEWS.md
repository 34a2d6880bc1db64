# Reviews

Bugs 1 to 4 below have been mended. The owner has answered two of the questions: the page warns when the
feet miss the Width, and mending bugs 3 and 4 may change a saved design's marks. The others are open.

## 2027-01-09, after Saw cut (f30584d)

**Tried in Chromium:** cases 1 to 5 of the ticket, odd entries and damaged links, Undo and Escape in the
middle of a change, two tabs, designs saved by the page before Saw cut, a tab still running that page,
full storage, Fit more lettuce on the largest designs (under 3 s), and a nine-section sheet in print
styles. **Tried on the rules alone:** 48,000 generated designs, whose feet, clearances, covers and orders
were worked out again from their marks, and some 200,000 more, to compare answers as one setting
changes. Nothing panicked, no proved rule failed, and Saw cut showed no fault. Other browsers and
real paper weren't tried.

Each input below begins from the starting design, and was seen on the page.

### Bugs

**1. Changing the bends for the joints can make a symmetric hoop lopsided.**

- Input: Gothic, Pipe length 9000, only a 2000 form, Most bends 3, Bought length 2400.
- Right: the same bends from either foot, or else the warning that no way was found. **Keep both sides
  the same** is on, and README.md says of changed bends that a symmetric hoop stays so.
- Seen: the left leg is straight for 944 mm and stands upright. The right one is straight for 1,924 mm
  and slopes. The page warns that the pipe can't follow the sketch, as it did for the one-piece hoop,
  but not that the sides differ.
- Also: Gothic, Pipe length 7000, only the 1500 and 2200 forms, Bought length 2000 gives legs of 205 and
  750 mm. Round, Pipe length 11000, only a 3000 form, Most bends 3, Sleeve 300, Bought length 3600 gives
  678 and 757 mm, with no warning. It wasn't seen with all five starting forms.

**2. The page gives up, or bends a far worse hoop, where removing the widest form does the job.**

- Input: Windward, Pipe length 10500, only forms of 2000 and 3500, Sleeve 300, Bought length 2000.
- Right: marks and an order. README.md says "If removing your widest forms, one after another, gives
  such a hoop, then one is found." Remove the 3500 form, and the page gives six sections, with the feet
  6,102 mm apart, just as the one-piece hoop's were.
- Seen: "No way was found to join this hoop from lengths of 2,000 mm", and advice to buy 4,154 mm or more.
- Also: Windward, Pipe length 12000, only forms of 2300 and 2500, Bought length 3000 is within 905 mm of
  the sketch, with 27 tiers. Remove the 2500 form, and it's within 135 mm, with 30 tiers and the feet 5 mm
  from the one-piece hoop's. README.md says that changed bends are at least as near as that would give.

### For the owner to decide

- **Should a longer bought length ever do worse than a shorter one?** Round, only a 2000 form, Most bends 3
  and Bought length 2500 finds no way, and says to buy 2,667 mm or more. With 2400 it finds a hoop within
  40 mm of the sketch, whose sections could be cut from the 2,500 mm lengths. Windward, Pipe length 12000
  and only a 2500 form is within 1,035 mm from 3000 mm lengths, and within 282 mm from 2500.
- **Should the page warn when the feet land well outside the Width?** High wall, Pipe length 7500 and only
  a 1900 form has a Width of 3729, and finished feet 3,924 mm apart. The picture and the sheet give that
  figure, but there's no warning, since each foot is just under 100 mm out.
- **Is a spare length acceptable with four sections or more?** Round, Pipe length 12000 and Bought length
  2000 orders 61 lengths. Its 500, 555 and 945 mm sections make exactly one length, so 60 would do. Of 1,400
  orders, five could have been cut from one length fewer.
- **Should a link open when your design can't be set aside?** Set Pipe length to 6400, fill the
  browser's storage, and open a link. The page says both that changes couldn't be saved and that
  your design is set aside. After a reload the link's design is there, and yours is gone.

## 2027-01-09, a second look at the same code (82b6558)

The review above looked hardest at joints, the saw and storage. This one looked at one-piece hoops, the
controls and printing.

**Tried in Chromium:** some 650 random steps with the mouse and keys, comparing the page after each with
a fresh load of the saved design. Also touch and two fingers at a phone's width, the tier slider's ends,
Back and Forward after a link, discarding two designs and getting both back, and printing to PDF: a
two-page sheet, and in dark mode during Watch it bend. None showed a fault. **Tried on the rules alone:**
over 130,000 one-piece hoops, comparing the feet and the fit as the pipe, the forms and Most bends change.
Keys and typed sizes were tried on 4,000 pulled shapes, and Fit more lettuce on 400 designs. The racks of
30,000 designs, and the joints of 4,400 with two or three sections, were as good as a search of every
millimeter found. Those searches used the page's own outline and its count of lengths. Nothing panicked.
Other browsers, a real phone and real paper weren't tried.

Each input below begins from the starting design, and was seen on the page.

### Bugs

**3. A form that nearly matches a Round hoop throws the feet out, by up to half a meter.**

- Input: Round, Pipe length 11000, and then add a 3450 form. The Width is 7004.
- Right: feet about 7,004 mm apart. They were 7,003 apart before the form was added, and all the forms
  that did that are still there. README.md says that the width is the one thing that a grower can't
  change, and eases a sketch only when the forms are too wide for it. These aren't: with Most bends at 1,
  the feet are 7,004 mm apart, and the pipe is within 41 mm of the sketch.
- Seen: the feet are 7,422 mm apart, and the pipe goes from within 79 mm to within 210. The warning says
  "Allow more bends, add a form, or round the corners", and nine bends give the same feet. Fit more
  lettuce then keeps that wrong width, and changes the Width to 7422.
- **It also happens with no warning, and with just the starting forms.** Round with Pipe length 7100 has
  a Width of 4521 and feet 4,652 mm apart. Remove the 2200 form, and they're 4,521 apart. With 7090 or
  7140 of pipe they're within 1 mm of the Width. On the starting pipe, choose Round and add a 2480 form:
  the feet go from 5,094 to 5,244 mm apart, again with no warning.

**4. Allowing a second bend turns the Gothic into a flat roof, three times as far from the sketch.**

- Input: set Most bends to 1. The pipe is within 175 mm, and the page says "Allow more bends". Set it to 2.
- Right: a hoop that's no farther from the sketch, since one bend is still allowed. README.md says that
  with Most bends at 2 or more, "a bend is left out if it would hardly bring the pipe nearer to the sketch".
- Seen: two bends, within 556 mm. The top is flat, and the hoop is 2.49 m high where it was 2.96. The
  page warns of pooling rain and says "Give it more of a peak", though the sketch has a sharp one. With
  Pipe length 12000, it goes from within 275 mm to within 850.

### For the owner to decide

- **May mending bugs 3 and 4 change a saved design's marks?** An earlier ticket required that designs with
  Most bends 2 or more keep exactly their marks. Both bugs are in such designs.
- **Should the sheet give another way to check a slight bend?** It says to check a bend by its chord.
  Choose Gable: bends 2 and 4 turn 6.4°, and their length and chord are both 246 mm. So a pipe that was
  never bent there passes the check.
- **Should the designs that are set aside be easier to tell apart?** Each is listed only by its pipe,
  width and height. Two that differ in Hoops, forms or racks read the same, and the wrong one could be
  discarded.
