// The keys that move a case.
import widgets/shortcuts { Command }
import ../dispatch/layout { is_turned }
import ./trial { Trial }

// What a key does on the screen, in millimeters or in tenths of a degree clockwise.
pub data Nudge { right: Int = 0, down: Int = 0, turn: Int = 0 }

pub const nudge_keys = keys_for("", 10) + keys_for("shift+", 1)

fn keys_for(modifier: Str, size: Int) -> List<Command<Nudge>> {
  [
    Command { id: Nudge { right: -size }, label: "Move left", keys: "{modifier}left" },
    Command { id: Nudge { right: size }, label: "Move right", keys: "{modifier}right" },
    Command { id: Nudge { down: -size }, label: "Move up", keys: "{modifier}up" },
    Command { id: Nudge { down: size }, label: "Move down", keys: "{modifier}down" },
    Command { id: Nudge { turn: -size }, label: "Turn counterclockwise", keys: "{modifier}q" },
    Command { id: Nudge { turn: size }, label: "Turn clockwise", keys: "{modifier}e" },
  ]
}

// A held key's repeats belong to its first press.
pub fn Nudge.apply(self, edit trial: Trial, is_repeat: Bool) {
  if not is_repeat { trial.begin_move() }
  sense = if is_turned(trial.route.place) { -1 } else { 1 }
  if @turn == 0 { trial.push(sense * @right, sense * @down) } else { trial.turn(@turn) }
}
