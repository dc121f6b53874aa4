# Reviews

## 2027-01-09, of 0a50604

### What was tried

The built site was played in Chromium, with a mouse and with simulated touch, in windows from 320 × 500
and 568 × 280 up to 1280 × 800. No real phone or other browser was tried.

- **On the page:** holding and letting go, taps on the case and its handle, interrupted touches, a
  drag of 3,200 moves and its Undo, a reload during the push and while a fare was showing, a whole
  shift and its report, odd links, a link over a kept shift, and two tabs.
- **In tests that aren't committed:** 6,000 fares from 600 shifts. Each was made, and each cab's film
  could be taken over at its end. The keys loaded every possible cab at margins of 1 and 2 cm. The
  case was also let go in about 25,000 poses within 5 cm, reached at random from the pavement with
  either end first. All went in but 50, which were in one cab (question 1).

### Bugs

**1. A tap that sets off the last push can also choose the next cab, which ends the try.**

- **Input.** On a 375 × 553 touch screen at `?shift=5`, answer M, XL, L and L, and try L in fare 4
  (door 89 cm, cabin 163 × 131 cm) from the pavement. Take the serpent in bell first, to a slant of
  43°, with its middle 90.8 cm from the end wall by the door and 59.5 cm into the cabin. It's 1.2 cm
  out, and its blue handle overlaps XL's nose. Tap the handle 10 px to the right of its middle, which
  is still on the blue disc.
- **Right answer.** The serpent eases in, the door shuts, the page says "You got it in.", and the
  maneuver can be replayed. The ticket says so for letting go of the case or its handle, and that a
  tap will do. A tap on the handle's middle does all that.
- **What it did.** The try ended at once, and XL's film began. No push was shown, the page never said
  "You got it in.", and the player's own maneuver was lost. The load was counted and saved, but
  nothing said so.
- **Also seen** at 390 × 844 and 844 × 390, and at 375 × 553 in L with shift 8's saxophone (fare 6) and
  shift 11's alphorn (fare 2). At 568 × 280, where the picture shrinks as the push begins, it happens
  with a case that follows the film too. In fare 10 of shift 5, wind M's film to 810 of 1,000, choose
  Try it yourself, and tap at (54, 38), which takes hold of the bass by its round end. S's film begins.

### For the owner to decide

1. **Should the page say why the musician doesn't push?** The hint says "Let go within 5 cm for a
   last push", and in two cases nothing moves and nothing is said. On a phone, that looks just like
   the trouble that the ticket began with. README.md gives both as rules.
   - In an impossible cab. In fare 10 of shift 5, the bass gets to 4.8 cm out of S, and looks in.
   - In a cab that fits, on a slant that leads nowhere. In fare 2 of shift 12, take the saxophone into
     XL ("Fits, 20 cm spare") bell first, at a slant of 57°, with its bell in the far corner by the
     cab's nose and its neck by the rear door post. It's 5 cm out, and stays. It has to come
     further out before it can go in.
2. **Is a turn of 16° still "a little"?** Nothing limits the musician's turn. In fare 2 of shift 24,
   push the sousaphone straight into XL at a slant of 90°, larger end last, until it meets the far
   wall, and let go. It's turned 16.4°. In the random poses above, the most was 5°.
3. **Should a tap on the pavement end a try?** The light that spills from another cab's door counts
   as that cab, and reaches about half a meter into the area where the case is moved. At 375 × 553,
   try M in fare 1 of shift 5, and tap the lit pavement at (187, 250). XL's film begins, and the
   maneuver is lost, with no Undo. A finger that just misses the case or its handle can land there.
