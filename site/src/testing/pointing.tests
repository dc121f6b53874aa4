// A mouse or a finger, for the tests that point at the picture in Chromium.
import test_tabs { BoundingBox, BrowserTab, css, wait }
import ../dispatch/docket { Docket, ShiftNumber }
import ../geometry/position { position, short_way_round }
import ../geometry/shape { Pose }
import ../geometry/vector { Vector }
import ../hands/piloting { sticks_out }
import ../rules/fare { Fare, Place }
import ./reading { pose_on_page, said }

// Points at whatever is on top, at these shares of the way across and down a box on the screen.
pub fn point_in(tab: BrowserTab, box: BoundingBox, across: F64, down: F64) {
  page = tab.bounding_box(css("main"))
  tab.point_at(css("main"), box.x + box.width * across - page.x, box.y + box.height * down - page.y)
}

// A pointer that works in one cab's frame. It measures from the floor as the browser has laid it
// out, and so shares nothing with the page's own sums.
pub data Hand { tab: BrowserTab, fare: Fare, place: Place, floor: BoundingBox, is_finger: Bool }

pub fn hand_on(
  tab: BrowserTab,
  round: Int,
  place: Place,
  is_finger: Bool = false,
  shift: ShiftNumber = 5,
) -> Hand {
  wait(1s)
  floor = tab.bounding_boxes(css(".floor"))[place]
  Hand { tab, fare: Docket(shift).lineup(round).fare, place, floor, is_finger }
}

fn Hand.pixels_per_mm(self) -> F64 { @floor.width / F64(@fare.offers[@place].cab.length) }

pub fn Hand.on_screen(self, point: Vector) -> Vector {
  if @place >= 2 {
    return Vector { x: @floor.x, y: @floor.y } + point * @pixels_per_mm()
  }

  Vector { x: @floor.x + @floor.width, y: @floor.y + @floor.height } - point * @pixels_per_mm()
}

pub fn Hand.pose(self) -> Pose { pose_on_page(@tab, @place) }

pub fn Hand.swipe(self, points: [Vector]) {
  @hold(points)
  @lift()
}

// The page isn't scrolled, so a point of the window is that point of <main>.
pub fn Hand.hold(self, points: [Vector]) {
  for i, it in points {
    if not @is_finger {
      @tab.point_at(css("main"), it.x, it.y)
      if i == 0 { @tab.pointer_down() }
    } else if i == 0 {
      @tab.finger_down(css("main"), it.x, it.y)
    } else {
      @tab.finger_move(css("main"), it.x, it.y)
    }
  }
}

pub fn Hand.lift(self) {
  if @is_finger { @tab.finger_up() } else { @tab.pointer_up() }
}

pub fn Hand.drag_to(self, x: Int, y: Int) {
  @swipe([@on_screen(position(@pose()).at), @on_screen(Vector { x: F64(x), y: F64(y) })])
}

pub fn Hand.turn_to(self, radians: F64) {
  (box, middle) = (@tab.bounding_box(css(".handle")), @on_screen(position(@pose()).at))
  arm = Vector { x: box.x + box.width / 2.0, y: box.y + box.height / 2.0 } - middle
  turn = short_way_round(radians - @pose().radians())

  // It cuts the corner, so as to stay in the window.
  @swipe(
    [middle + arm] + [0.5, 1.0].map(it => middle + arm.turned_by(Vector.at_angle(turn * it)) * 0.6)
  )
}

pub fn Hand.is_at(self, x: Int, y: Int) -> Bool {
  (@pose().x - x).abs() <= 1 and (@pose().y - y).abs() <= 1
}

// How far the case reaches out of the cabin. The page rounds an angle, which could change this by a
// millimeter.
pub fn out(hand: Hand) -> Int { sticks_out(hand.fare.shape, hand.pose()) }

pub fn on_case(hand: Hand) -> Vector { hand.on_screen(position(hand.pose()).at) }

// Whether the case stays put and in the player's hands, with the page saying just this.
pub fn stays(hand: Hand, saying: Str = "") -> Bool {
  left = hand.pose()
  wait(2s)
  hand.pose() == left and said(hand.tab) == saying and hand.tab.is_visible("Undo")
}

pub fn goes_in(hand: Hand) -> Bool {
  wait(500ms)
  out(hand) <= 0
}
