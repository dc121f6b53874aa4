# Will the Bass Fit

A musician waits at the curb with a double bass, a harp or something stranger. You have eight seconds
to pick the smallest of four cabs that will take it, allowing for turning it through the door. Then
you watch it go in, or see the measurement that says it never could. Over ten fares the margin
shrinks from 10 cm to 1 cm, and the page tells you how optimistic a packer you are.

Click a cab, or press 1 to 4. Afterward, choose any cab to watch it being tried, and drag the slider
to wind the maneuver by hand. If you don't believe a verdict, take hold of the case and try it
yourself, and the musician will do the last 5 cm. There's a switch for 20 seconds a fare, and the
report has a link that gives a friend the same fares. A reload or a closed tab doesn't lose your shift.

It's HTML and SVG, written in Stet. Stet's pages are experimental, and this one has been tried only
in Chromium. It needs Node 22.15 or later to build.

    stet run --watch    # serves it at http://127.0.0.1:8080
    stet prove          # proves the claims
    stet test --scripts # runs the tests, and checks the built site's styles
    stet release        # writes the site to site/dist

## The rules that it keeps

1. Every cab that's labeled possible has a stored, collision-free way in.
2. Every cab that's labeled impossible has a reason that can be shown: a solid circle or a solid
   triangle of the case is wider than the door, or its ends can't lie in opposite corners.
3. Exactly one cab is the smallest that works.

They're claims on the type `Fare`, in site/src/rules/fare.stet. A search finds a maneuver, and the
roomy cabs are built around it, but none of that is trusted. Each fare is checked as it's made, and
one that failed would be thrown away. A cab that has neither a way in nor a reason is never offered.

Where the brief is silent, the page does this:

- The world is flat, so a case can't be tilted. It has to end up wholly inside the cabin.
- "Smallest" goes by the cabin, which grows in length and depth from S to XL. Doors don't follow that
  order, so a larger cab can fail where a smaller one works.
- The margin is what the right cab has to spare, and no impossible one misses by less.
- Spare room is a least value, and the sentence under a cab says "at least". It's measured around
  the stored maneuver, and at a case's usual size a better one might leave up to 1 to 5 cm more. The
  buttons and the scoring use the figure as it stands.
- A case that has jammed is drawn faintly, and lifted over the walls to be measured.
- When a film reaches its verdict by itself, or time runs out, Next fare and See your report ignore
  clicks, taps and keys for half a second, and keep the focus. There's no wait after Skip ahead, nor
  after the pick of someone who has asked for less motion, which brings the verdict at once.
- A fare that runs out of time isn't scored, and another takes its place at the same margin. That
  never has the cabs of one that it replaces. The meter stops while the tab is hidden.
- Picking a cab that's too small counts its shortfall as optimism. Passing up a cab that fits counts
  its spare room as caution. The result is the average over ten fares, with no miss counting for
  more than 10 cm.
- A challenge link offers the ten fares that its sender answered. `?shift=5` names the fares that
  shift 5 offers first, and `?shift=5.1.0.0.2.0.0.0.0.0.0` says which replacement to take for each.
  It has no picks, and the friend starts with no timeouts. One that can't be read is no link.
- The browser keeps the sound and meter settings, and the latest shift.

### Trying it yourself

Once a fare's verdict is out, the cab that you're watching offers Try it yourself. Three more rules
hold there:

4. In your hands, the case never touches or passes through a wall, and never gets into a cab that's
   labeled impossible.
5. Every cab that's labeled possible can be loaded with the keys.
6. No fare can be tried before its verdict, and no try changes a pick, a timeout, your title or the
   link.

- If the film is paused with the case going in or jammed, you take over just there. At any other
  moment, even if the case is in with the door still open, it starts on the pavement by the door.
- Wherever you take over, the keys alone can back the case out to the pavement. So if your own film
  is paused with the case in a wedge that no key gets it out of, you take over just before it went
  in. That's usually under 2 cm away.
- Drag the case, and turn it about its middle by the handle. Arrow keys move it 1 cm, the way they
  point on the screen, and Q and E turn it 1°. With Shift, the steps are 1 mm and 0.1°.
- A blocked move goes as far as it can, with a stored way's 2 mm of clearance, and the spots that
  stop it are marked. A drag slides along a wall. A key or a turn doesn't, so a case that was
  dragged into a slanting wedge may need a drag or Undo to come out.
- The case keeps between two chalk lines and off the far row of cabs. The side of the cab counts as
  going on past both its ends.
- Undo takes back one drag or key press. A held key is one press, and a move that got nowhere isn't
  one. Start again begins a new try on the pavement, with nothing to undo.
- Choosing a cab by its button or key, Show me, going on or reloading ends the try.
- Until the case is in and any last push is over, no click or tap in the picture chooses a cab. Nor
  does one that began before then. After that the picture chooses again, except that a click on the
  cab that you've loaded does nothing, since it's likely to be a late one at the case.
- As soon as the whole case is inside, the door shuts, and your maneuver becomes the film. After a
  takeover, that begins with the part that you watched.
- A fare counts as loaded by hand once, when its smallest working cab is loaded from the pavement. A
  fare that timed out, a larger cab and a takeover don't count, and the page gives the first of those
  reasons that applies. A takeover stays one until Start again, even if you back all the way out.
- The count is kept with the shift as soon as it's earned. The link doesn't carry it.
- On an upright phone, the bar of ten fares makes way for the try's buttons.

### The last push

Let go of the case or its handle with no part of the case more than 5 cm outside the cabin, to the
nearest millimeter, and the musician slides and turns it the rest of the way. Two more rules hold:

7. The case never moves by itself while you're holding it, or from more than 5 cm out.
8. A load that the musician finishes counts, or doesn't, just as if you'd finished it.

- Letting go is lifting a finger or releasing the mouse button, and a tap or a click will do. An
  interrupted touch, a key, Undo and a takeover aren't. With two fingers on the case or its handle,
  it's the last to leave that counts. Undo and Start again take the case out of your hand.
- Rule 4 holds for the musician too. So in a cab that's labeled impossible, the case stays where you
  left it, however near it is.
- The musician slides the case straight in. If it meets the far wall, they turn it whichever way is
  shorter, and never draw it more than 5 cm out. If neither way gets it in, it doesn't move at all.
  That's rare in a cab that fits, and takes a case that has gone in on the wrong slant.
- Whenever you let go within 5 cm and no push comes, the page says why, in place of the hint. That's
  "No push will do it. This cab is too small." in a cab that's labeled impossible, and "It won't go
  in from there. Back it out and try another slant." in one that fits. A screen reader hears the
  words, and they don't move the picture. They stay until the case next moves, or the try ends or
  starts again. Nothing is said from further out.
- The push takes about a third of a second, or no time for someone who has asked for less motion.
  The page says "You got it in." when it's over, or as soon as you pause or wind it.
- The load is earned as you let go, and the push is the end of your own film.

### The kept shift

A reload never loses or changes an answer, and never lets you answer a fare that you've seen, so long
as the browser can save and there's one tab. Nor do Back and Forward lose or change an answer, or let
you answer a fare twice.

- With a shift under way, the first screen says which fare is next, and offers Carry on and Play a
  new shift. No meter runs until one is chosen. Once all ten are answered, it opens on the report.
- A pick counts from the moment that it's made. A fare that was shown and left unanswered is one
  timeout, even if its cabs were still pulling up.
- A link to other fares offers those, and the kept shift goes only when another is begun. The link
  that a shift began from, and the one that it would send, both open the kept shift.
- The link leaves the address bar once a shift is begun, so that a reload can't start it over.
- If the kept shift has changed since you left a page, Back or Forward to that page shows what a
  reload would, and saves nothing. If it hasn't, a page that the browser brings back without loading
  goes on from where you left it, even with its meter running.
- If what's kept is damaged, the page starts afresh. There's no checksum, so a changed digit that
  still reads as a shift isn't noticed.
- If a save fails, the game plays on and says nothing. The older copy is dropped, since it would lead
  back to fares that have been seen, so a reload starts afresh unless a later save works.
- With two tabs, the last to save wins, even if it's behind. A tab saves as it shows a fare, and at a
  pick. A browser that's killed outright may lose its last saves.
- A load by hand never costs an answer. If its save fails, the older copy stays, and it isn't saved
  over another tab's different answers. Either way it's on this tab's receipt.

## Limits

- Nothing limits how far the musician turns the case. It's usually under 5°, but 16° has been seen.
- The smallest windows that are tested are 320 by 500 and 568 by 280. In one that's small both ways,
  the street may be tiny or missing, and the meter still runs.
- A long measurement can run out of the picture, and on the smallest phones the film's controls can
  cover the spot that fails. The figures can still be read.
- Q and E don't turn the case on a keyboard that doesn't type Latin letters. It takes the handle, or a
  change of layout.

## What's proved

The proofs are about the game's rules and geometry. That the page calls on those at the right
moments, and draws and says what they decide, is only tested. So rules 1 to 4 are proved, rule 5 is
only tested, and rules 6 to 8 are proved in part, as set out below.

A maneuver is a list of poses, each of which is a place and an angle for the case.

Of every fare:

- **A cab that's labeled possible has a way in.** It starts with the whole case on the pavement and
  ends with all of it in the cabin, to the nearest millimeter. The case keeps 2 mm from every wall, at
  each pose and on a straight slide to the next. The walls leave no gap but the doorway.
- **Turning between poses touches nothing either,** though the case's ends swing out along arcs.
- **Spare room is really there.** With that much taken off the door, the length and the depth, the
  case still gets in. The figure is measured from the tightest cab that the game found a way into.
- **A cab that's labeled impossible has no way in at all,** however the case is turned. Its reason
  measures a piece of this very case. The piece is no smaller than its figure, and the cab has no
  more room than its figure.
- **The answer fits,** no smaller cab does, and the cabs stand in order of size.
- The instrument and size that are handed over for drawing have the shape that was judged.
- The film of a cab that fits follows that cab's stored way, and no step between a film's poses
  touches a wall. While the case is going in, is in or has jammed, it's at one of those poses. The
  door shuts only on a cab that fits, at the last pose.

Of a shift:

- A fare's margin is 10 cm, less 1 for each fare that's been answered. The answer's spare room is just
  that, and no cab fits or misses by less. A timeout isn't counted as an answer.
- A pick is "spot on" just when it's the answer, and "too optimistic" just when its cab is labeled
  impossible. A miss is scored by that cab's shortfall, or by the most spare room that was passed up,
  and counts for at most 10 cm. Your average never leans toward a mistake that you didn't make.
- A link's numbers give exactly the cases and cabs that its sender was scored on, in order, and are
  read back unchanged. A pick doesn't change them.
- A friend starts with no timeouts, and each fare is the one that the link named, unless they let it
  run out.
- Once you've left a fare unanswered, its four cabs never come back as its replacement.
- A shift that's rebuilt from what was kept has the same fares, picks, timeouts and loads by hand, and
  one more timeout if a fare was showing. Its fares are made and checked afresh, as a link's are.

Of a try:

- **Rule 4.** Whatever you do, the case's route starts on the pavement, keeps as clear of the cab's
  walls as a stored way does, and never gets into a cab that's labeled impossible. It keeps within the
  try's bounds too, but putting those at the chalk lines and the far row is only tested.
- The case is in just when all of it is in the cabin, and takes no step after that. Your own film
  holds the route that it took.
- **Rule 6, in part.** Counting a load changes no pick, timeout or number of the link. That a try
  comes only after the verdict, and changes nothing else in the shift, is only tested.
- A fare is marked "By hand" only for a load of its smallest working cab that wasn't a takeover. Such
  a load always marks an answered fare, and a later one never removes a mark. Telling a takeover from
  a start on the pavement is only tested.
- **Rule 7, in part.** The musician moves the case only from within 5 cm, never takes it further out
  than that, and either gets it in or leaves it just where it was. That they wait for you to let go,
  and that they find a push, are only tested.
- **Rule 8, in part.** The push is added to your own route, so rule 4 holds for it. It changes nothing
  that decides whether a load counts. That the load is then counted and saved is only tested.

### Where the proofs stop

- Each fare is checked as it's made, and each step of a try or a push as it's taken. What's proved is
  that whatever passes the check is right. That anything passes is only tested. If twenty fares in a
  row were refused, the page would report an error.
- "No way in" means none that keeps 2 mm from the walls.
- Spare room and shortfalls are least values. A better maneuver may leave more room than is shown,
  and a cab may miss by more.
- The claims share a few things with the code, so one slip there could change both. Tests pin down
  the 2 mm, the limit of about a degree between poses, the 10 cm that a miss can count for, and what
  makes two fares' cabs the same. The walls have a claim of their own.
- The claims are about calls that return. The prover assumes that `Instrument.case`,
  `Docket.lineup` and `Route.is_in` do. The search for an unseen replacement isn't proved to end.
- No claim reaches the SVG, or the floats that turn a pose into a place on the street.

## What's only tested

- That a fare is always found, that its nearest miss isn't much wider than the margin, and that the
  answer turns up in every place.
- That a film goes through its poses in order, skips no stretch, and jams at the last pose that
  the case can both reach and leave. For one fare's four cabs, each frame of the case going in is
  read back from the page.
- That the case touches no cab on its walk to the start of a way, nor the far row on its way in.
- That a reason's figures are within a centimeter of what they measure.
- That the picture is what's judged. Every case's outline is within 0.2 mm of its shape at every
  size. Over one shift with all nine cases, Chromium lays out each case, doorway, post, wall and
  floor within 0.5 mm, and each reason's tapes lie across what they measure.
- That no shell, post or wall has a stroke, which Chromium's boxes would leave out. test/strokes.stet
  reads the built site's styles, and refuses a stroke on any selector but its list of decorations. A
  page test looks for one in the first fare's markup. Neither sees pixels, so they'd miss:
  - a decoration's stroke that's made so wide that it spills over a shell or into a doorway;
  - a decoration's class that's put on a judged shape, or on a group that holds one;
  - an outline, a shadow, a filter, a mask or a marker, or a color that hides a shape;
  - a style sheet that's added as the page runs.
- That a click on a cab picks that cab, and that a double click or tap goes on by only one screen.
- That the page writes and reads a link's numbers, saves the shift at the right moments, and
  chooses rightly between a link and the kept shift. Damage, full storage and two tabs are tested
  too.
- That Back and Forward keep every answer, on random walks through one tab's pages. A test's own Back
  always loads the page, so these tests send the events that Chromium does when it doesn't.
- That an old link keeps its fares, which is tested on shift 5.
- That every possible cab can be loaded with the keys. A test copies the stored way a key at a time,
  in 36 fares at a margin of 1 cm, and others do so through the page.
- That a blocked move goes as far as it can, slides, is marked and can be backed out of, and that
  Undo takes back the right steps.
- That the keys can back the case out after a takeover. A search finds the keys, from every jam of
  400 first fares, from points of each case's films, and from where it was shoved in a player's own.
- That the musician finds a push, from each pose of a stored way's last 5 cm, and from random poses
  wherever a plain model in floats has one.
- That only letting go sets the push off, that it's over in half a second, and that its load is
  counted and saved at once.
- That the page says why no push came, for just as long as it should, and that this moves nothing in
  any of the fourteen windows. No real screen reader was tried, but the words are in a status region.
- That the case and its handle stay in the picture, that keys and pointers move it as they should, and
  that nothing scrolls.
- That no click or tap in the picture ends a try, wherever it lands and whenever it's lifted.
- That a try comes only after the verdict, starts where it should, and touches the shift only to count
  a load. A shift that was kept before there were tries is tested too.
- The half second after a verdict.
- That a fare and a try need no scrolling and the report doesn't overlap, in fourteen windows down to
  320 by 500 and 568 by 280. Hail a cab is in view on upright phones down to 375 by 553. A try is
  tested with a touch screen too.
- All that the page says, the meter, and the names that it gives to packers.

Ways and reasons are also compared with a plain model in floats.

The lift of a jammed case isn't checked for collisions. The tests play the sounds but can't hear them.

## Where things are

| In site/src | |
|-|-|
| rules/ | Geometry in whole millimeters, the three rules, a try's route, scoring, and their proofs |
| dispatch/ | The cases, the search for a maneuver, and the cabs and shifts that are built from it |
| hands/ | How a case is pushed, turned and slid by hand, where it may go, and the last push |
| street/ | The SVG scene, and the film of each attempt |
| panel/, report/ | The controls, and the report at the end |
| game.stet, projector.stet, trying.stet | The state of the game, of the film that's playing, and of a try |
| kept.stet, settings.stet | What the browser keeps |

The page uses Stet's look, icons, shortcuts and toasts. It leaves out extra/zoomable, since the game
moves the camera and a drag or a double click would fight with picking a cab. It leaves out
widgets/tabs, since the cab buttons are a one-time answer before they're a choice of view, and
extra/data_table, since the report's fares are pictures to click and not rows to sort. It leaves out
extra/gestures, which waits to tell a drag from a tap and has no turning, and extra/undo, which keeps
a whole copy for each step and forgets the oldest, where a try only has to cut its route short.
