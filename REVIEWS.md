# Reviews

## 2027-01-09, after Saw cut (f30584d)

**Tried in Chromium:** cases 1 to 5 of the ticket, odd entries and damaged links, Undo and Escape in the
middle of a change, two tabs, designs saved by the page before Saw cut, a tab still running that page,
full storage, Fit more lettuce on the largest designs (under 3 s), and a nine-section sheet in print
styles. **Tried on the rules alone:** 48,000 generated designs, whose feet, clearances, covers and orders
were worked out again from their marks, and some 200,000 more, to compare answers as one setting
changes. Nothing panicked, no proved rule failed, and Saw cut showed no fault. Other browsers and
real paper weren't tried.

Each input below begins from the starting design, and was seen on the page.

### Bugs

**1. Changing the bends for the joints can make a symmetric hoop lopsided.**

- Input: Gothic, Pipe length 9000, only a 2000 form, Most bends 3, Bought length 2400.
- Right: the same bends from either foot, or else the warning that no way was found. **Keep both sides
  the same** is on, and README.md says of changed bends that a symmetric hoop stays so.
- Seen: the left leg is straight for 944 mm and stands upright. The right one is straight for 1,924 mm
  and slopes. The page warns that the pipe can't follow the sketch, as it did for the one-piece hoop,
  but not that the sides differ.
- Also: Gothic, Pipe length 7000, only the 1500 and 2200 forms, Bought length 2000 gives legs of 205 and
  750 mm. Round, Pipe length 11000, only a 3000 form, Most bends 3, Sleeve 300, Bought length 3600 gives
  678 and 757 mm, with no warning. It wasn't seen with all five starting forms.

**2. The page gives up, or bends a far worse hoop, where removing the widest form does the job.**

- Input: Windward, Pipe length 10500, only forms of 2000 and 3500, Sleeve 300, Bought length 2000.
- Right: marks and an order. README.md says "If removing your widest forms, one after another, gives
  such a hoop, then one is found." Remove the 3500 form, and the page gives six sections, with the feet
  6,102 mm apart, just as the one-piece hoop's were.
- Seen: "No way was found to join this hoop from lengths of 2,000 mm", and advice to buy 4,154 mm or more.
- Also: Windward, Pipe length 12000, only forms of 2300 and 2500, Bought length 3000 is within 905 mm of
  the sketch, with 27 tiers. Remove the 2500 form, and it's within 135 mm, with 30 tiers and the feet 5 mm
  from the one-piece hoop's. README.md says that changed bends are at least as near as that would give.

### For the owner to decide

- **Should a longer bought length ever do worse than a shorter one?** Round, only a 2000 form, Most bends 3
  and Bought length 2500 finds no way, and says to buy 2,667 mm or more. With 2400 it finds a hoop within
  40 mm of the sketch, whose sections could be cut from the 2,500 mm lengths. Windward, Pipe length 12000
  and only a 2500 form is within 1,035 mm from 3000 mm lengths, and within 282 mm from 2500.
- **Should the page warn when the feet land well outside the Width?** High wall, Pipe length 7500 and only
  a 1900 form has a Width of 3729, and finished feet 3,924 mm apart. The picture and the sheet give that
  figure, but there's no warning, since each foot is just under 100 mm out.
- **Is a spare length acceptable with four sections or more?** Round, Pipe length 12000 and Bought length
  2000 orders 61 lengths. Its 500, 555 and 945 mm sections make exactly one length, so 60 would do. Of 1,400
  orders, five could have been cut from one length fewer.
- **Should a link open when your design can't be set aside?** Set Pipe length to 6400, fill the
  browser's storage, and open a link. The page says both that changes couldn't be saved and that
  your design is set aside. After a reload the link's design is there, and yours is gone.
