// What's drawn over a case that's in the player's hands: somewhere to take hold of it, its handle,
// and a mark on each spot that stops it. Sizes here are in the frame's units, so that a finger can
// hit them however long the case is.
import page
import ../geometry/outline { Outline }
import ../geometry/position { position }
import ../geometry/shape { Pose }
import ../geometry/vector { Vector }
import ../hands/hold { Grasp }
import ../hands/yard { Yard }
import ../rules/fare { Fare }
import ../trying
import ./camera { in_picture, over_yard }
import ./cast { grip }
import ./paths { shape_path }

// How far a press may miss the case by, and the handle's middle.
const case_leeway = 55.0
const handle_leeway = 90.0

pub view Grips(fare: Fare, yard: Yard, pose: Pose) {
  live scale = 1.0 / over_yard(yard).zoom
  live halo = shape_path(fare.shape, inset: -case_leeway * @scale)
  live case = position(pose)

  // The handle goes round outside the case, and is by the end that the musician would hold.
  live orbit = Outline(fare.shape, 0.0).radius() + handle_leeway * @scale
  live bearing = grip(fare).at.radians()
  live handle = in_picture(yard, @case.at, @orbit, @case.radians + @bearing, handle_leeway * @scale)

  <g transform={yard.bay.transform()}>
    <circle class="orbit" cx={pose.x} cy={pose.y} r={@orbit} stroke-width={3.0 * @scale}/>
    <Grip grasp={:body} yard={yard} class="body" transform={@case.transform()}>
      <path class="leeway" d={@halo}/>
    </Grip>
    <Grip
      grasp={:handle}
      yard={yard}
      class="handle"
      transform="translate({@handle.x} {@handle.y}) scale({@scale})"
    >
      <circle class="leeway" r={handle_leeway}/>
      <g class="knob">
        <circle r="52"/>
        <path class="knob-arrow" d="M 25 7 A 26 26 0 1 1 24 -11 M 27 -30 V -9 H 6"/>
      </g>
    </Grip>
    for i, spot in trying.current?.trial.stops else [] key i {
      <circle class="stop" cx={spot.x} cy={spot.y} r={16.0 * @scale}/>
    }
  </g>
}

view Grip(grasp: Grasp, yard: Yard, children: view(), ...g) {
  <g
    on.pointerdown={if event.button == 0 { trying.grab(grasp, event.id, point_of(event, yard)) }}
    on.pointermove={trying.pull(event.id, point_of(event, yard))}
    on.pointerup={trying.let_go(event.id)}
    on.pointercancel={trying.lose_hold(event.id)}
    // A menu would swallow the end of the drag.
    on.contextmenu.prevent={}
    ...
  >
    children()
  </g>
}

// Where the pointer is, in the cab's frame.
fn point_of(event: PointerEvent, yard: Yard) -> Vector {
  (box, camera) = (page.rect(".street") else panic("the street isn't drawn"), over_yard(yard))
  from_middle = Vector {
    x: event.client_x - box.x - box.width / 2.0,
    y: event.client_y - box.y - box.height / 2.0,
  }

  pixels_per_mm = min(box.width / camera.size.x, box.height / camera.size.y) * camera.zoom
  yard.bay.unapply(camera.center + from_middle / pixels_per_mm)
}
