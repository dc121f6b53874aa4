# Will the Bass Fit

This is a game that tells you how optimistic a packer you are. A musician waits at the curb with a
double bass, a harp or something stranger, and you have eight seconds to pick the smallest of four
cabs that will take it through the door. Then you watch it go in, or see the measurement that says it
never could. Each such question is a *fare*, and ten fares make a *shift*, which ends in a report.

## Run it and play a fare

The game is a page of HTML and SVG, written in Stet. It needs Node 22.15 or later to build.

    stet run --watch

Open http://127.0.0.1:8080/?shift=5 and choose **Hail a cab**. Once the cabs have pulled up, click
cab **M** or press **2**. The bass goes in, and the page says:

    Spot on!
    M is the smallest cab that takes it.

After the verdict, choose any cab to watch its *film*, which a slider winds back and forth. If you
don't believe it, choose **Try it yourself** and move the case by hand. The first screen has a switch
for 20 seconds a fare, and the report has a link that gives a friend the same fares.

    stet prove          # proves the claims
    stet test --scripts # runs the tests, and checks the built site's styles
    stet release        # writes the site to site/dist

## What's proved, and what's only tested

**The verdicts are proved.** A cab that's labeled possible has a way in, one that's labeled impossible
has none, and the answer is the smallest that works. It's also proved that picks are scored rightly,
that a link or a kept shift gives the same fares again, and that you can't move the case through a
wall.

**The page is only tested.** That covers all that it draws and says, when it saves or calls on the
proved code, and what it makes of clicks, keys, reloads and Back. It's also only tested that a fare
can always be found, and that the keys can get the case in and back out. Stet's pages are
experimental, and this one has been tried only in Chromium.

## Rules that must always hold

1. Every cab that's labeled possible has a stored way in. It starts with the whole case on the
   pavement and ends with all of it in the cabin, to the nearest millimeter. The case keeps 2 mm from
   every wall as it slides, and touches nothing as it turns. **Proved.**
2. Every cab that's labeled impossible has no way in, and a reason that can be shown. Either a solid
   circle or triangle of this very case is wider than the door, or its ends can't lie in opposite
   corners. The figures never overstate the case or understate the cab. **Proved.**
3. Exactly one cab is the smallest that works, and the cabs stand in order of size. Like rules 1 and
   2, this holds for a fare from a link or a reload too. **Proved.**
4. Spare room is really there, so the case still gets in with that much taken off the door, the
   length and the depth. **Proved.**
5. A fare's *margin* is 10 cm, less 1 for each fare that's been answered. The right cab has just that
   much to spare, and no cab fits or misses by less. **Proved.**
6. A pick is spot on just when it's the answer. A cab that's labeled impossible counts its shortfall
   as optimism, and a larger one that fits counts the most spare room that was passed up as caution.
   No miss counts for more than 10 cm. The result is the average over the ten fares, and never leans
   toward a mistake that you didn't make. **Proved.**
7. You see what was judged. The case that's handed over for drawing has the judged shape. The film of
   a cab that fits follows its stored way, and the door shuts only at the end of a way in. A case
   that's going in, is in or has jammed is always at one of its film's checked steps, which touch no
   wall. That much is **proved**, but the drawing is only **tested**.
8. A link offers exactly the cases and cabs that its sender was scored on, in order, with none of
   their picks or timeouts. That's **proved** of its numbers. That the page writes and reads them,
   and that an old link keeps its fares, are only **tested**.
9. With one tab and a browser that can save, no reload, Back or Forward loses or changes an answer,
   or lets you answer a fare twice. After a reload or a timeout, you're never asked a fare that
   you've seen. It's **proved** that a kept shift comes back with the same fares, picks, timeouts and
   loads by hand, and that a missed fare's cabs never come back as its replacement. Saving at the
   right moments, Back and Forward are only **tested**.
10. In your hands or the musician's, the case starts on the pavement, keeps as clear of the walls as
    a stored way does, and never gets into a cab that's labeled impossible. It's in just when all of
    it is in the cabin, and takes no step after that. **Proved.**
11. The keys alone can load every cab that's labeled possible. **Tested.**
12. Wherever you take over from a film, the keys alone can back the case out to the pavement.
    **Tested.**
13. No fare can be tried before its verdict, and no try changes a pick, a timeout, your title or the
    link. It's **proved** that counting a load changes none of those, and the rest is only **tested**.
14. No click or tap in the picture throws a try away. None chooses a cab until the case is in and any
    last push is over, and nor does one that began before then. **Tested.**
15. The case never moves by itself while you're holding it, or from more than 5 cm out. It's
    **proved** that the musician's push starts and stays within 5 cm, and either gets the case in or
    doesn't move it at all. That they wait for you to let go is only **tested**.
16. A fare counts as loaded by hand once and for good, just when you've answered it and loaded its
    smallest working cab without taking over. It makes no difference if the musician finishes. That's
    **proved** of the count. That the page tells a takeover from a fresh start, and counts and saves
    a load as soon as it's earned, is only **tested**.

## The other rules

These fill in what SPEC.md leaves open. Except where they follow from a rule above, take them as
tested and not proved.

### Fares

- The world is flat, so a case can't be tilted.
- "Smallest" goes by the cabin, which grows in length and depth from S to XL. Doors don't follow that
  order, so a larger cab can fail where a smaller one works.
- A cab that has neither a way in nor a reason is never offered.
- The sentence under a cab gives its spare room as "at least". The buttons and the scoring use the
  figure as it stands.
- A film jams at the last pose that the case can both reach and leave. The case is then drawn
  faintly, and lifted over the walls to be measured.
- A fare that runs out of time isn't scored, and another takes its place at the same margin. The meter
  stops while the tab is hidden.
- A double click or tap goes on by only one screen.
- When a film reaches its verdict by itself, or time runs out, Next fare and See your report ignore
  clicks, taps and keys for half a second, and keep the focus. There's no wait after Skip ahead, nor
  after the pick of someone who has asked for less motion, which brings the verdict at once.

### Links and the kept shift

- `?shift=5` names the fares that shift 5 offers first, and `?shift=5.1.0.0.2.0.0.0.0.0.0` says which
  replacement to take for each. A link that can't be read is no link. It carries no loads by hand.
- The browser keeps the latest shift, and the sound and meter settings.
- With a shift under way, the first screen says which fare is next, and offers Carry on and Play a
  new shift. No meter runs until one is chosen. Once all ten are answered, it opens on the report.
- A pick counts from the moment that it's made. A fare that was shown and left unanswered is one
  timeout, even if its cabs were still pulling up.
- A link to other fares offers those, and the kept shift goes only when another is begun. The link
  that a shift began from, and the one that it would send, both open the kept shift.
- The link leaves the address bar once a shift is begun, so that a reload can't start it over.
- If the kept shift has changed since you left a page, Back or Forward to that page shows what a
  reload would, and saves nothing. If it hasn't, a page that the browser brings back without loading
  goes on from where you left it, even with its meter running.
- If what's kept is damaged, the page starts afresh.
- If a save fails, the game plays on and says nothing. The older copy is dropped, since it would lead
  back to fares that have been seen, so a reload starts afresh unless a later save works.
- With two tabs, the last to save wins, even if it's behind. A tab saves as it shows a fare, and at a
  pick.
- A load by hand is different, since it mustn't cost an answer. If its save fails, the older copy
  stays, and it isn't saved over another tab's different answers. Either way it's on this tab's
  receipt.

### Trying it yourself

- If the film is paused with the case going in or jammed, you *take over* just there. At any other
  moment, even if the case is in with the door still open, it starts on the pavement by the door.
- If your own film is paused with the case in a wedge that no key gets it out of, you take over just
  before it went in. That's usually under 2 cm away.
- Drag the case, and turn it about its middle by the handle. Arrow keys move it 1 cm, the way they
  point on the screen, and Q and E turn it 1°. With Shift, the steps are 1 mm and 0.1°.
- A blocked move goes as far as it can, and the spots that stop it are marked. A drag slides along a
  wall. A key or a turn doesn't, so a case that was dragged into a slanting wedge may need a drag or
  Undo to come out.
- The case keeps between two chalk lines and off the far row of cabs, so it and its handle stay in
  the picture. The side of the cab counts as going on past both its ends.
- Undo takes back one drag or key press. A held key is one press, and a move that got nowhere isn't
  one. Start again begins a new try on the pavement, with nothing to undo.
- Choosing a cab by its button or key, Show me, All cabs, going on or reloading ends the try.
- As soon as the whole case is inside, the door shuts, and your maneuver becomes the film. After a
  takeover, that begins with the part that you watched.
- Once the load is finished, a click on another cab in the picture chooses it. One on the loaded cab
  does nothing, since it's likely to be a late one at the case.
- If a load doesn't count, the page gives the first reason that applies, of a timeout, a larger cab
  and a takeover. A takeover stays one until Start again, even if you back all the way out.
- On an upright phone, the bar of ten fares makes way for the try's buttons.

### The last push

- Let go of the case or its handle with no part of the case more than 5 cm outside the cabin, to the
  nearest millimeter, and the musician finishes the load. It's earned as you let go, and the push is
  the end of your own film.
- Letting go is lifting a finger or releasing the mouse button, and a tap or a click will do. An
  interrupted touch, a key, Undo and a takeover aren't. With two fingers on the case or its handle,
  it's the last to leave that counts. Undo and Start again take the case out of your hand.
- The musician slides the case straight in. If it meets the far wall, they turn it whichever way is
  shorter. In a cab that fits it's rare that neither works, and takes a case on the wrong slant.
- If you let go within 5 cm and no push comes, the page says why, in place of the hint. That's "No
  push will do it. This cab is too small." in a cab that's labeled impossible, and "It won't go in
  from there. Back it out and try another slant." in one that fits. A screen reader hears the words,
  and they don't move the picture. They stay until the case next moves, or the try ends or starts
  again. Nothing is said from further out.
- The push takes about a third of a second, or no time for someone who has asked for less motion.
  The page says "You got it in." when it's over, or as soon as you pause or wind it.

## Limits

- Spare room and shortfalls are least values. Spare room is measured from the tightest cab that the
  game found a way into, and at a case's usual size a better maneuver might leave up to 1 to 5 cm
  more. A cab may also miss by more than is shown.
- Nothing limits how far the musician turns the case. It's usually under 5°, but 16° has been seen.
- A fare and a try need no scrolling, and the report doesn't overlap, in the windows that are tested.
  The smallest are 320 by 500 and 568 by 280, and Hail a cab is in view on upright phones down to 375
  by 553. In a window that's small both ways, the street may be tiny or missing, and the meter still
  runs.
- A long measurement can run out of the picture, and on the smallest phones the film's controls can
  cover the spot that fails. The figures can still be read.
- Q and E don't turn the case on a keyboard that doesn't type Latin letters. It takes the handle, or a
  change of layout.
- What's kept has no checksum, so a changed digit that still reads as a shift isn't noticed. A browser
  that's killed outright may lose its last saves.

## Where the proofs stop

- The search for a maneuver, and the code that steers the case, aren't trusted. Each fare is checked
  as it's made, and each step of a try or a push as it's taken. What's proved is that whatever passes
  the check is right. That anything passes, so that a fare or a push is found, is only tested. If
  twenty fares in a row were refused, the page would report an error.
- "No way in" means none that keeps 2 mm from the walls.
- The claims share a few things with the code, so one slip there could change both. Tests pin down
  the 2 mm, the limit of about a degree between poses, the 10 cm that a miss can count for, and what
  makes two fares' cabs the same. The walls have a claim of their own, that the doorway is their only
  gap.
- The claims are about calls that return. The prover assumes that `Instrument.case`,
  `Docket.lineup` and `Route.is_in` do. The search for an unseen replacement isn't proved to end.
- It's only tested that a fare's nearest miss isn't much wider than its margin, that the answer turns
  up in every place, and that a reason's figures are within a centimeter of what they measure.
- A try is proved to keep within its bounds, and your own film to hold its route. Putting the bounds
  at the chalk lines and the far row is only tested.
- It's only tested that a film goes through its poses in order and skips none of the way, and that the
  case touches no cab on its walk to the door, nor the far row on its way in. The lift of a jammed case
  isn't checked for collisions at all.
- No claim reaches the SVG, or the floats that turn a pose into a place on the street. Tests hold each
  case's outline to within 0.2 mm, and Chromium's layout of the cases and cabs to within 0.5 mm. They
  also refuse a stroke on anything that's judged, since that layout would leave it out.

The tests have limits too. They see no pixels, so they'd miss a decoration's stroke that's very wide,
or whose class is put on a judged shape or its group. They'd also miss an outline, shadow, filter,
mask, marker or color that changes how a shape looks, and a style sheet that's added as the page runs.
Old links are tested on shift 5 alone. The tests imitate the events of Chromium's Back, and can't hear
the sounds. No real screen reader has been tried.

## Where things are

A maneuver is a list of *poses*, each of which is a place and an angle for the case. Each of the first
four folders imports only the ones that are listed before it.

| In site/src | What's there |
|-|-|
| geometry/ | Shapes and poses in whole millimeters, and vectors, positions and outlines in floats |
| rules/ | Walls, ways in, reasons, a try's route, scoring and their proofs. Rules 1 to 4 are claims on `Fare` |
| dispatch/ | The cases, the search for a maneuver, the cabs and shifts that are built from it, and where the cabs stand |
| hands/ | How keys and pointers move a case, where it may go, how it's kept from sticking, and the last push |
| street/ | The SVG scene, its camera, and each cab's film |
| panel/, report/ | The controls, and the report at the end |
| app.stet | The page, and whether a click in the picture chooses a cab |
| visit.stet | Which shift a visit opens |
| game.stet, projector.stet, trying.stet | The state of the shift, of the film that's playing, and of a try |
| kept.stet, settings.stet | What the browser keeps |
| testing/ | The page tests' helpers for opening, playing, keying, pointing and reading |

Tests sit beside their code, or in a file that's named for their subject, such as taking_over.tests.
The claims' spec functions, the tests' plain models and the tests' own measuring repeat some of the
code on purpose, so that one slip can't change both.

The page uses Stet's look, icons, shortcuts and toasts. It leaves out these other parts:

- extra/zoomable would fight with picking a cab, and the game moves the camera itself.
- widgets/tabs doesn't suit the cab buttons, which are a one-time answer before they're a choice of view.
- extra/data_table doesn't suit the report's fares, which are pictures to click and not rows to sort.
- extra/gestures waits to tell a drag from a tap, and has no turning.
- extra/undo keeps a whole copy for each step and forgets the oldest, where a try only has to cut its
  route short.
