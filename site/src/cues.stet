// What there is to hear at each point in the game.
import ./game { Phase }
import ./street/film { Scene }

pub type Cue = pulling_up | tick(seconds_left: Int) | loaded | jammed

// `playing` is the scene of a film that's running, and not of one that's being wound by hand.
pub fn cue_for(phase: Phase, seconds_left: F64, playing: Scene?) -> Cue? {
  match (phase, playing) {
    (:arriving, _) => :pulling_up
    (:choosing, _) if 0.0 < seconds_left <= 3.0 => :tick(seconds_left.ceil().to_int_clamped())
    (_, some(:loaded)) => :loaded
    (_, some(:jammed)) => :jammed
    else => none
  }
}

// Each note is in semitones above a low E.
pub fn tune(cue: Cue) -> List<Int> {
  match cue {
    :pulling_up => [0, 4, 7]
    :tick(seconds_left) => [12 - seconds_left]
    :loaded => [7, 12, 16, 19]
    :jammed => [6, 1, 0]
  }
}

expect cue_for(:choosing, 3.5, none) is none
expect cue_for(:choosing, 2.5, none) == :tick(3)
expect cue_for(:reviewing(0), 2.5, :threading) is none
expect cue_for(:reviewing(0), 2.5, :jammed) == :jammed
