// What's drawn over a case that's in the player's hands.
import ../hands/yard { Yard }
import ../trying

pub view Grips(yard: Yard) {
  live zoom = yard.camera().zoom

  <g class="stops" transform={yard.bay.transform()}>
    for i, spot in trying.trial?.stops else [] key i {
      <circle class="stop" cx={spot.x} cy={spot.y} r={16.0 / @zoom}/>
    }
  </g>
}
