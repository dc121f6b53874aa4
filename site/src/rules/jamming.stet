// A cab that's ruled out has no way in at all. A reason and a way are defined apart, so this also
// checks each definition against the other.
import ../geometry/shape { Disc, Length, Part, Pose, Shape, unit }
import ./arithmetic { product_is_bounded, root_grows }
import ./cab { Cab, Wall }
import ./clearance { Probe, Spot, clearance, finds_contact, mix, never_meets, spot_in }
import ./placement { Placement }
import ./reason { Reason, has_true_figures, is_sound, padding, rises }
import ./turning { Stretch, between, blend_is_life_size, is_life_size, is_small_turn }
import ./way { is_clear_step, is_way_in }

part jamming_proofs

pub spec fn has_no_way(shape: Shape, cab: Cab) -> Bool {
  opaque
  every poses: List<Pose> { not is_way_in(shape, cab, poses) }
}

pub proof fn true_reason_leaves_no_way(reason: Reason, shape: Shape, cab: Cab) {
  require is_sound(reason, shape, cab)
  claim has_no_way(shape, cab)

  prove every poses: List<Pose> { not is_way_in(shape, cab, poses) } by {
    is_no_way(reason, shape, cab, poses)
  }
}
