# Reviews

Bugs 1, 2, 4, 5 and 7 have since been fixed. README.md lists the rest as known limits.

## 2027-01-09, after the cradle (605b54d)

Everything below was seen in the built page, in Chromium. Corners are in millimeters on the "Draw
your own" sheet, with y running down. They were put down with the keyboard pen, which starts at
(0, 0). The settings are a fresh page's: Medium rubber of 6 mm, which gives 5.0 mm.
`any_design` is in `site/src/samples.tests`.

### Bugs, worst first

**1. A stepped undercut that's 12 mm deep gets "This mold comes off".**

- Input: draw (-40, -30), (40, -30), (40, -4), (36, -4), (36, -8), (32, -8), (32, -12), (28, -12),
  (28, -16), (24, -16), (24, -12), (20, -12), (20, -8), (16, -8), (16, -4), (12, -4), (12, 4),
  (40, 4), (40, 30), (-40, 30), and close the outline. It's a block with a slot in its side, and
  the slot's roof rises in three steps of 4 mm.
- Right answer: "the rubber is caught", with a flag of 12.0 mm. Piece A goes toward 90°, so the
  rubber at y = -16 has to give 12 mm to pass the lip at y = -4. The page says just that if a plain
  slope, (36, -4), (26, -16), (16, -4), replaces the steps. So it does if the four corners from
  (24, -12) to (16, -8) are 1 mm lower.
- It did: a green verdict with no flag, and "The rubber flexes out of 6 shallow ones, up to 4.0 mm
  deep."

**2. A spine that she has drawn is cut off without a word, and her strokes are lost.**

- Input: start at the tip of a thin spine, and cross its first side on the way back to it. Draw
  (0, -80), (2, -41), (40, -38), (50, 0), (40, 40), (-40, 40), (-50, 0), (-40, -38), (3, -43). The
  same happens with the mouse, and with one freehand stroke that goes on up the spine and ends in
  the starting ring.
- Right answer: "The outline crosses itself in the red circle", with the sketch kept for mending.
  That's what these corners get if she starts at (50, 0). The spine is 37 mm long, a third of the
  section's height, and isn't a hand running on past its start.
- It did: closed the outline by itself at the last corner, with no spine, and said "This mold comes
  off". Nothing says that a part was dropped. Undo gives the earlier design, and "Draw your own" is
  then blank.

**3. With a cradle, "Find a layout that works" gives up lines that spare the fragile spot for lines
that don't, and says that it found none that do.**

- Input: open `any_design(1038)` and press "Find a layout that works". That gives 4 pieces, with
  lines at 46, 73, 107, 135 and 44, and "This mold comes off". Choose cradle A, which holds shell B
  in, and press the button again.
- Right answer: nothing that's worse than her own lines with None, since new lines cost her the
  cradle anyway. For example, change nothing and tell her to try another cradle, as the page does
  when it finds no other lines.
- It did: cleared the cradle and changed to 3 pieces, with "C1 At a fragile spot, 15.1 mm deep" and
  "Found a layout of 3 pieces that comes off, but none that spares every fragile spot." One more
  press finds her 4 pieces again, and is green. `any_design(368)` with cradle B does the same, with
  "none that frees all of this rubber". It happened in 6 of 1,200 random designs, and in no specimen.

**4. On a large fossil, a lip of 1 mm is flagged as 6 mm deep.**

- Input: draw (-100, -100), (100, -100), (100, -2), (97, -2), (97, -3), (90, -3), (90, 3),
  (100, 3), (100, 100), (-100, 100), and close the outline. The slot is 6 mm tall, with a mouth of 5.
- Right answer: "This mold comes off", since no rubber has to give more than 1 mm. The same slot in
  a block of 60 by 40 is green, though it too reads deep, at 1.5 mm.
- It did: "the rubber is caught", with "A1 Too deep for this rubber, 6.0 mm deep". Whoever mends
  this should know that the vertebra's A1 measures about 0.9 mm by the same rule, and that the
  cradle's ticket gives it as 1.5 mm.

### For the owner to decide

- **Should a mark cover both faces of a thin wall?** Draw (-40, -30), (40, -30), (40, -2), (38, -2),
  (38, -6), (28, -6), (28, 2), (40, 2), (40, 30), (-40, 30), and dab the brush at (43, -5). That
  marks only the outer face of a lip 2 mm thick, though most of the lip turns purple. The rubber
  drags on its inner face, 4 mm deep, and the page says "no fragile spot is undercut". A dab at
  (40, -5) is flagged.
- **Should the two sides of a neck add up?** Draw (-20, -15), (20, -15), (20, -1), (17, -1),
  (17, -5), (-3, -5), (-3, 5), (17, 5), (17, 1), (20, 1), (20, 15), (-20, 15). A bulb of rubber
  10 mm wide has to pass a neck of 2 mm. Each side counts alone, so the verdict is green.
- **May a layout that's found be harder on fragile spots than hers?** It can be, once hers has a
  fragile flag. In `any_design(191)`, mark stretches 0 to 5 of every 18, and choose 6 pieces. That
  has one flag, of 4.4 mm. "Find a layout that works" gives 2 pieces, with flags of 9.2 and 2.6 mm.
- **Should she be told when the cradle is what brings a flag?** The trilobite with 10 mm of rubber
  and then 6 pieces is green. Cradle C gives "B1 At a fragile spot, 10.1 mm deep", and the advice is
  to change the lines or pack with wax. Nothing points to the cradle.
- **Should the printout say to carry the vents up with straws?** The vertebra's V1 and V4 come out
  well below the opening, so resin would run out of them. Only the panel under Pour says so.
- **May "Find where to pack" freeze the page for 17 seconds?** It does on a wheel of 100 teeth, all
  fragile, in 8 pieces. On 60 freehand outlines it took under a second.

### What else was tried, and held

- 200 random designs with a cradle, half of them with wax, were read back from the page and checked
  by separate geometry. Each order ended with its cradle, and each shell slid clear at its bearing
  and at both ends of its range. No rubber met a marked face head-on without a fragile flag.
- The layers were sound and of even thickness on 5,000 random outlines, and on the specimens from
  20 to 500 mm. In 4,000 designs, "The cradle is in the way" was said just when None had an order.
- The cradle through Undo, Redo, a reload, a second tab and printing. Files that were cut short or
  empty, or had a bad cradle or plug, were refused. Full storage, and sizes such as 42.5, get a
  message.
- 900 random drags, presses, Undos and reloads gave no panic, and lost nothing.

## 2027-01-09, a second look (f63dc02)

The code hasn't changed, so the four bugs above stand. This review looked at the vents, the sketch
and its photo, touch, the handles and the fields. Each bug was seen in the built page, in Chromium,
with phones and touch emulated. Corners are given as above. Windows are in pixels, and are 1440 by
900 unless it says otherwise.

### Bugs, worst first

**5. On a phone, pressing "Take back the last stroke" twice throws the whole sketch away.**

- Input: at 390 by 844, choose "Draw your own" and tap (-50, -40), (0, -60), (50, -40), (60, 10),
  (10, 50), (40, 55), (20, 10), (-20, 50), (-60, 10) and the starting ring. The page says "Take back
  the strokes that cross." Scroll just far enough to show that button, and tap its middle twice.
- Right answer: two strokes go, and eight stay. She did as she was told, and has more to take back.
- It did: after the first tap the buttons moved up, and the second landed on "Cancel". All the
  strokes were gone, with no message and no Undo. It happened at six sizes of phone, and with a
  mouse at 700 by 900. It didn't with the page scrolled to its very end, or in a wide window.

**6. Printing from the browser drops a size that she has just typed, and prints the old plan.**

- Input: on the vertebra, under Outline, type 60 as the size. Without leaving the field, print by
  the browser and not by the page's button. (This was tried with DevTools' `Page.printToPDF`.)
- Right answer: the plan for 60 mm, with 160 mL of silicone. "Print the plan" gives that.
- It did: printed the plan for 145 mm, with 450 mL. The paper doesn't state the size, the page is
  left under Mold, and the field is back at 145. Nothing says so. A typed length is lost too.

**7. A vent is said to be in one piece, when most of it has to be cut in another.**

- Input: on the vertebra, choose 8 pieces, and look under Pour.
- Right answer: V3 names both B and A. Its channel runs through 9 mm of piece B, and then through
  40 mm of shell A. Cut in B alone, it's capped by A.
- It did: said "In piece B" and no more. V2 is the same, with "In piece G" and 40 mm in shell H.

**8. The photo slides out from under her strokes when the window changes shape.**

- Input: trace over a photo of 800 by 600 that shows a rectangle of 640 by 300. Click three of its
  corners, make the window 1920 by 1080, and click the fourth.
- Right answer: a rectangle. The strokes stay on the photo, as they must for a tracing to be true.
- It did: the photo grew by 27% against the strokes, giving (-84, 39), (-84, -39), (84, -39) and
  (107, 50). She can see it, but can only mend it by starting again or putting the window back.
  Turning a phone on its side does the same, by 24%. In the wider window the keyboard pen stops at
  x = 100, so it can't reach that corner, though "each step can be done from the keyboard".

**9. Moving a handle by one pixel throws its dividing line 25 mm.**

- Input: on the vertebra, choose 6 pieces. Press the middle of the handle between A and B, move one
  pixel right and back again, and let go.
- Right answer: the line stays where it was, or next to it.
- It did: moved the line from the tip of the small spine to the side of the tall one, and changed
  the order and two bearings. Undo brings it back. Every specimen has such a handle at some number
  of pieces. On the trilobite with 8, a press on the handle between B and C takes the next line.

**10. A setting that's shown isn't kept, if the touch on its slider is canceled.**

- Input: at 390 by 844, slide "Rubber thickness" to 15 mm, and end with `touchcancel`, as a phone
  does when it takes a touch for itself. Then reload.
- Right answer: the slider goes back to 6 mm at once, as a canceled drag does, or 15 mm is kept.
- It did: went on showing 15 mm, with Undo disabled. After the reload it was 6 mm.

### For the owner to decide

- **Should "Cancel" on the sheet be one step of Undo?** Today it drops any amount of tracing for
  good, with no question.
- **May a vent lead through a rigid shell and back into the cavity?** On the vertebra tilted 15°, V3
  does, through 10 mm of shell A. Resin that sets in it would join the cast to itself through that
  shell. The report says only "leading up into the cavity".
- **Should she be told when an outline has too much detail to keep?** Draw a ring of radius 85
  freehand, with even ribs 5 mm deep. With 110 ribs, the outline stays within 1.2 mm of her line.
  With 120, ribs are merged and it's 2.9 mm off. Neither the page nor README.md mentions a limit.
- **May Pull apart draw one shell through another that's already off?** On the trilobite with 6
  pieces, B ends up across C, and E across D, while the caption says that each slides clear.

### What else was tried, and held

- A separate model of the air, which also follows the lips, found no pocket without a vent. It was
  run natively on 680 random molds, and on the specimens with the opening all round, both level and
  at the best tilt.
- Natively too, 4,000 random designs had the same color of verdict and as many vents as their mirror
  images. In 1,447 that could be built, choosing their own number of pieces never gave "no room".
- Choosing a number or finding a layout took under half a second on a spiral, two open rings and a
  flask, both as drawn and at 30 mm.
- Names with slashes, quotes, emoji or Arabic were downloaded and opened again, twice over. A file
  with a byte order mark opened. Going Back to the page picked up another tab's change.
