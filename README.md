# Will the Bass Fit

A musician waits at the curb with a double bass, a harp or something stranger. You have eight seconds
to pick the smallest of four cabs that will take it, allowing for turning it through the door. Then
you watch it go in, or see the measurement that says it never could. Over ten fares the margin
shrinks from 10 cm to 1 cm, and the page tells you how optimistic a packer you are.

Click a cab, or press 1 to 4. Afterward, choose any cab to watch it being tried, and drag the slider
to wind the maneuver by hand. There's a switch for 20 seconds a fare, and the report has a link that
gives a friend the same fares.

It's HTML and SVG, written in Stet. Stet's pages are experimental, and this one has been tried only
in Chromium. It needs Node 22.15 or later to build.

    stet run --watch    # serves it at http://127.0.0.1:8080
    stet prove          # proves the claims
    stet test           # runs the tests
    stet release        # writes the site to site/dist

## The rules that it keeps

1. Every cab that's labeled possible has a stored, collision-free way in.
2. Every cab that's labeled impossible has a reason that can be shown: a solid circle or a solid
   triangle of the case is wider than the door, or its ends can't lie in opposite corners.
3. Exactly one cab is the smallest that works.

They're claims on the type `Fare`, in site/src/rules/fare.stet. A search finds a maneuver, and the
roomy cabs are built around it, but none of that is trusted. Each fare is checked as it's made, and
one that failed would be thrown away. A cab that has neither a way in nor a reason is never offered.

Where the brief is silent, the page does this:

- The world is flat, so a case can't be tilted. It has to end up wholly inside the cabin.
- "Smallest" goes by the cabin, which grows in length and depth from S to XL. Doors don't follow that
  order, so a larger cab can fail where a smaller one works.
- The margin is what the right cab has to spare, and the least by which an impossible one misses.
  "Spare" is measured around the stored maneuver, so a better one might leave a little more.
- A fare that runs out of time isn't scored, and another takes its place at the same margin. The
  meter stops while the tab is hidden.
- Picking a cab that's too small counts its shortfall as optimism. Passing up a cab that fits counts
  its spare room as caution. The result is the average over ten fares, with no miss counting for
  more than 10 cm.
- The browser keeps the sound and meter settings. A reload loses the shift that's under way.

## What's proved

These hold for every `Fare` that can exist, because the check that makes one is proved to be enough.

- **A way in** starts on the pavement and ends in the cabin. No point of the case comes within 2 mm
  of a wall, at any stored pose or anywhere on the straight slide from one to the next. The walls
  leave no gap but the doorway, and each pose places the case to the nearest millimeter.
- **A reason** is about a piece of this very case, and no exact turn and move beats it. The circle
  can't be centered in the doorway, the triangle can't get its middle corner through, and the two
  ends can't both be in the cabin.
- **The answer** fits, no smaller cab does, and the cabs stand in order of size.

It's also proved that a pick is "spot on" just when it's the answer, that it's "too optimistic" just
when its cab is ruled out, and that the result never leans toward a mistake that wasn't made.

One step is plain reasoning and not proof: a case that gets in must at some moment have that circle
or that corner on the door's line.

## What's only tested

- That a fare is always found, that its margins are as stated, and that the spare room is really
  there. If twenty tries in a row were refused, the page would report an error.
- That a case which truly turns between poses, and doesn't slide straight, touches nothing either.
  This and the reasons are compared with a plain model in floats.
- The small helpers that the claims share with the code, such as what counts as inside a cabin, and
  the arithmetic behind the figures that a reason prints.
- All that the page draws and says, the meter, and the names that it gives to packers. The walk
  across the pavement to the start of a way, and the lift into a measuring position, are only
  pictures and aren't checked for collisions.

The tests play the sounds but can't hear them.

## Where things are

| In site/src | |
|-|-|
| rules/ | Geometry in whole millimeters, the three rules, scoring, and their proofs |
| dispatch/ | The cases, the search for a maneuver, and the cabs and shifts that are built from it |
| street/ | The SVG scene, and the film of each attempt |
| panel/, report/ | The controls, and the report at the end |
| game.stet, projector.stet | The state of the game, and of the film that's playing |

The page uses Stet's look, icons, shortcuts and toasts. It leaves out extra/zoomable, since the game
moves the camera and a drag or a double click would fight with picking a cab. It leaves out
widgets/tabs, since the cab buttons are a one-time answer before they're a choice of view, and
extra/data_table, since the report's fares are pictures to click and not rows to sort.
