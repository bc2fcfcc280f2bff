# Reviews

## 2027-01-09, after the cradle (605b54d)

Everything below was seen in the built page, in Chromium. Corners are in millimeters on the "Draw
your own" sheet, with y running down. They were put down with the keyboard pen, which starts at
(0, 0). The settings are a fresh page's: Medium rubber of 6 mm, which gives 5.0 mm.
`any_design` is in `site/src/samples.tests`.

### Bugs, worst first

**1. A stepped undercut that's 12 mm deep gets "This mold comes off".**

- Input: draw (-40, -30), (40, -30), (40, -4), (36, -4), (36, -8), (32, -8), (32, -12), (28, -12),
  (28, -16), (24, -16), (24, -12), (20, -12), (20, -8), (16, -8), (16, -4), (12, -4), (12, 4),
  (40, 4), (40, 30), (-40, 30), and close the outline. It's a block with a slot in its side, and
  the slot's roof rises in three steps of 4 mm.
- Right answer: "the rubber is caught", with a flag of 12.0 mm. Piece A goes toward 90°, so the
  rubber at y = -16 has to give 12 mm to pass the lip at y = -4. The page says just that if a plain
  slope, (36, -4), (26, -16), (16, -4), replaces the steps. So it does if the four corners from
  (24, -12) to (16, -8) are 1 mm lower.
- It did: a green verdict with no flag, and "The rubber flexes out of 6 shallow ones, up to 4.0 mm
  deep."

**2. A spine that she has drawn is cut off without a word, and her strokes are lost.**

- Input: start at the tip of a thin spine, and cross its first side on the way back to it. Draw
  (0, -80), (2, -41), (40, -38), (50, 0), (40, 40), (-40, 40), (-50, 0), (-40, -38), (3, -43). The
  same happens with the mouse, and with one freehand stroke that goes on up the spine and ends in
  the starting ring.
- Right answer: "The outline crosses itself in the red circle", with the sketch kept for mending.
  That's what these corners get if she starts at (50, 0). The spine is 37 mm long, a third of the
  section's height, and isn't a hand running on past its start.
- It did: closed the outline by itself at the last corner, with no spine, and said "This mold comes
  off". Nothing says that a part was dropped. Undo gives the earlier design, and "Draw your own" is
  then blank.

**3. With a cradle, "Find a layout that works" gives up lines that spare the fragile spot for lines
that don't, and says that it found none that do.**

- Input: open `any_design(1038)` and press "Find a layout that works". That gives 4 pieces, with
  lines at 46, 73, 107, 135 and 44, and "This mold comes off". Choose cradle A, which holds shell B
  in, and press the button again.
- Right answer: nothing that's worse than her own lines with None, since new lines cost her the
  cradle anyway. For example, change nothing and tell her to try another cradle, as the page does
  when it finds no other lines.
- It did: cleared the cradle and changed to 3 pieces, with "C1 At a fragile spot, 15.1 mm deep" and
  "Found a layout of 3 pieces that comes off, but none that spares every fragile spot." One more
  press finds her 4 pieces again, and is green. `any_design(368)` with cradle B does the same, with
  "none that frees all of this rubber". It happened in 6 of 1,200 random designs, and in no specimen.

**4. On a large fossil, a lip of 1 mm is flagged as 6 mm deep.**

- Input: draw (-100, -100), (100, -100), (100, -2), (97, -2), (97, -3), (90, -3), (90, 3),
  (100, 3), (100, 100), (-100, 100), and close the outline. The slot is 6 mm tall, with a mouth of 5.
- Right answer: "This mold comes off", since no rubber has to give more than 1 mm. The same slot in
  a block of 60 by 40 is green, though it too reads deep, at 1.5 mm.
- It did: "the rubber is caught", with "A1 Too deep for this rubber, 6.0 mm deep". Whoever mends
  this should know that the vertebra's A1 measures about 0.9 mm by the same rule, and that the
  cradle's ticket gives it as 1.5 mm.

### For the owner to decide

- **Should a mark cover both faces of a thin wall?** Draw (-40, -30), (40, -30), (40, -2), (38, -2),
  (38, -6), (28, -6), (28, 2), (40, 2), (40, 30), (-40, 30), and dab the brush at (43, -5). That
  marks only the outer face of a lip 2 mm thick, though most of the lip turns purple. The rubber
  drags on its inner face, 4 mm deep, and the page says "no fragile spot is undercut". A dab at
  (40, -5) is flagged.
- **Should the two sides of a neck add up?** Draw (-20, -15), (20, -15), (20, -1), (17, -1),
  (17, -5), (-3, -5), (-3, 5), (17, 5), (17, 1), (20, 1), (20, 15), (-20, 15). A bulb of rubber
  10 mm wide has to pass a neck of 2 mm. Each side counts alone, so the verdict is green.
- **May a layout that's found be harder on fragile spots than hers?** It can be, once hers has a
  fragile flag. In `any_design(191)`, mark stretches 0 to 5 of every 18, and choose 6 pieces. That
  has one flag, of 4.4 mm. "Find a layout that works" gives 2 pieces, with flags of 9.2 and 2.6 mm.
- **Should she be told when the cradle is what brings a flag?** The trilobite with 10 mm of rubber
  and then 6 pieces is green. Cradle C gives "B1 At a fragile spot, 10.1 mm deep", and the advice is
  to change the lines or pack with wax. Nothing points to the cradle.
- **Should the printout say to carry the vents up with straws?** The vertebra's V1 and V4 come out
  well below the opening, so resin would run out of them. Only the panel under Pour says so.
- **May "Find where to pack" freeze the page for 17 seconds?** It does on a wheel of 100 teeth, all
  fragile, in 8 pieces. On 60 freehand outlines it took under a second.

### What else was tried, and held

- 200 random designs with a cradle, half of them with wax, were read back from the page and checked
  by separate geometry. Each order ended with its cradle, and each shell slid clear at its bearing
  and at both ends of its range. No rubber met a marked face head-on without a fragile flag.
- The layers were sound and of even thickness on 5,000 random outlines, and on the specimens from
  20 to 500 mm. In 4,000 designs, "The cradle is in the way" was said just when None had an order.
- The cradle through Undo, Redo, a reload, a second tab and printing. Files that were cut short or
  empty, or had a bad cradle or plug, were refused. Full storage, and sizes such as 42.5, get a
  message.
- 900 random drags, presses, Undos and reloads gave no panic, and lost nothing.
