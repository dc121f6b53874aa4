# Reviews

## 2027-01-09, of 0a50604

### What was tried

The built site was played in Chromium, with a mouse and with simulated touch, in windows from 320 × 500
and 568 × 280 up to 1280 × 800. No real phone or other browser was tried.

- **On the page:** holding and letting go, taps on the case and its handle, interrupted touches, a
  drag of 3,200 moves and its Undo, a reload during the push and while a fare was showing, a whole
  shift and its report, odd links, a link over a kept shift, and two tabs.
- **In tests that aren't committed:** 6,000 fares from 600 shifts. Each was made, and each cab's film
  could be taken over at its end. The keys loaded every possible cab at margins of 1 and 2 cm. The
  case was also let go in about 25,000 poses within 5 cm, reached at random from the pavement with
  either end first. All went in but 50, which were in one cab (question 1).

### Bugs

**1. A tap that sets off the last push can also choose the next cab, which ends the try.**

- **Input.** On a 375 × 553 touch screen at `?shift=5`, answer M, XL, L and L, and try L in fare 4
  (door 89 cm, cabin 163 × 131 cm) from the pavement. Take the serpent in bell first, to a slant of
  43°, with its middle 90.8 cm from the end wall by the door and 59.5 cm into the cabin. It's 1.2 cm
  out, and its blue handle overlaps XL's nose. Tap the handle 10 px to the right of its middle, which
  is still on the blue disc.
- **Right answer.** The serpent eases in, the door shuts, the page says "You got it in.", and the
  maneuver can be replayed. The ticket says so for letting go of the case or its handle, and that a
  tap will do. A tap on the handle's middle does all that.
- **What it did.** The try ended at once, and XL's film began. No push was shown, the page never said
  "You got it in.", and the player's own maneuver was lost. The load was counted and saved, but
  nothing said so.
- **Also seen** at 390 × 844 and 844 × 390, and at 375 × 553 in L with shift 8's saxophone (fare 6) and
  shift 11's alphorn (fare 2). At 568 × 280, where the picture shrinks as the push begins, it happens
  with a case that follows the film too. In fare 10 of shift 5, wind M's film to 810 of 1,000, choose
  Try it yourself, and tap at (54, 38), which takes hold of the bass by its round end. S's film begins.

### For the owner to decide

1. **Should the page say why the musician doesn't push?** The hint says "Let go within 5 cm for a
   last push", and in two cases nothing moves and nothing is said. On a phone, that looks just like
   the trouble that the ticket began with. README.md gives both as rules.
   - In an impossible cab. In fare 10 of shift 5, the bass gets to 4.8 cm out of S, and looks in.
   - In a cab that fits, on a slant that leads nowhere. In fare 2 of shift 12, take the saxophone into
     XL ("Fits, 20 cm spare") bell first, at a slant of 57°, with its bell in the far corner by the
     cab's nose and its neck by the rear door post. It's 5 cm out, and stays. It has to come
     further out before it can go in.
2. **Is a turn of 16° still "a little"?** Nothing limits the musician's turn. In fare 2 of shift 24,
   push the sousaphone straight into XL at a slant of 90°, larger end last, until it meets the far
   wall, and let go. It's turned 16.4°. In the random poses above, the most was 5°.
3. **Should a tap on the pavement end a try?** The light that spills from another cab's door counts
   as that cab, and reaches about half a meter into the area where the case is moved. At 375 × 553,
   try M in fare 1 of shift 5, and tap the lit pavement at (187, 250). XL's film begins, and the
   maneuver is lost, with no Undo. A finger that just misses the case or its handle can land there.

## 2027-01-09, a second review, of e7b8bb0

The code hasn't changed since the first, whose bug and questions weren't tried again.

### What was tried

The built site was played in Chromium, with a mouse, keys and simulated touch. No real phone or other
browser was tried.

- **On the page:** the browser's Back button, serving it from a subfolder, blocked storage, saving
  over damaged storage, reopening a report on a slow processor, other keyboard layouts, drags far
  outside the window, very small windows, and every reason of two shifts in nine window sizes. About
  7,000 random clicks, keys, drags, reloads and turns of the screen raised no error and changed no pick.
- **In tests that aren't committed:** 30,000 fares from shifts 1000 to 3999. Each of their 53,137
  jams was taken over, and moved by keys and drags (bug 2). Every "from end to end" figure was within
  1 cm of the case's longest. Of 21,600 ranks of cabs, proposed for every case, size, margin and place
  of the answer, none was refused.

### Bugs

**1. After the browser's Back button, going on erases later answers, with only one tab.**

- **Input.** At `?shift=5`, answer M, XL and L, and stop at the third verdict. In the same tab, go to
  another page, and then open the game's address again, with no link. Choose Carry on, and answer S,
  L, XL, L, S, XL and M, which leads to the report of an "Incurable optimist". Press Back twice, and
  then Next fare.
- **Right answer.** The ten answers and their report are still kept, and fare 4 isn't asked again.
  README.md says that the browser keeps the latest shift, and that it goes only when another is
  begun. It lets an older copy win only "with two tabs".
- **What it did.** Back showed fare 3's verdict, as it had been left. Next fare asked fare 4 again,
  with the same cabs, and cut the kept shift from ten picks to three, without a word. L was then
  scored "Spot on!" in place of the pick of S. A reload said "Fare 5 of 10 is next", and the report
  was gone for good.
- **Also seen** with a friend's link. Stop at the same verdict, open `?shift=6` in that tab, and play
  it to its report. Back and Next fare erase that shift. And a fare that was left with its meter
  running can be answered after Back, though the second visit counted it as a timeout and replaced it.

**2. A bass that's taken over where it jammed can't be backed out.**

- **Input.** At `?shift=1057`, pick S in fare 1 (door 58 cm, cabin 170 × 133 cm). Pause the film as
  the bass jams, or wind it to 600 of 1,000, and choose Try it yourself. Press Down, or drag the bass
  straight down, away from the door.
- **Right answer.** It backs out onto the open pavement, as it does from L's jam in fare 1 of shift 5.
  README.md says that a blocked move goes as far as it can, and the ticket for tries (410a967) says "I
  can always back out". README.md's exception is for keys, on a case that was dragged into a wedge.
- **What it did.** Nothing moved it: no arrow, Q or E, with or without Shift, nor the handle either
  way, nor a drag straight down, up, left or right. A door post was marked as stopping it, even for a
  move away from that post, and there was nothing to undo. Of 24 directions of drag, only the five
  between right and down freed it. With keys alone, the only way on is to give up the takeover.
- **Also seen** in fare 1 of shifts 1112 (XL), 1346 (L), 1443 (S) and 1688 (M). In the tests, no key
  moved the case from 33 jams, in 29 of the 3,000 shifts. All were the bass in fare 1.

### For the owner to decide

1. **Should the game be playable in a window that's small both ways?** README.md tests down to
   320 × 500 and 568 × 280. In a window that's wider than it's tall, the panel always takes 320 px.
   At 412 × 380, about half of a phone's split screen, the street is 92 px wide and the bass 23 px.
   At 320 × 256, which is 1280 × 1024 zoomed to 400%, there's no
   street at all. The meter runs in both.
2. **Should all of a measurement be in view?** In fare 2 of shift 77, S is 61 cm short, and the end of
   the serpent and of its tape run off the top of the picture, even at 1280 × 720. For L, which is
   9 cm short, the film's controls lie over the spot where it fails, at 320 × 500 and 568 × 280. The
   figures can be read in each.
3. **Should Q and E work on a keyboard that doesn't type Latin letters?** With a simulated Russian
   layout, the Q key (й) doesn't turn the case, so rule 5 needs a change of layout.
