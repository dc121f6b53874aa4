// Plays the film of one cab, and lets the player stop it or wind it.
import ./dispatch/lineup { Lineup }
import ./frames { next_tick, prefers_stillness }
import ./rules/fare { Place }
import ./street/film { Film }

pub var film: Film? = none
pub var seconds = 0.0
pub var is_playing = false

// Whether a film has reached its climax since the street was cleared. Until then, the page keeps
// the verdict to itself.
pub var has_told = false

pub fn show(lineup: Lineup, place: Place) {
  @film = Film(lineup, place)
  @seconds = 0.0
  @is_playing = true
  if prefers_stillness() { skip_to_end() }
}

pub fn clear() {
  @film = none
  @is_playing = false
  @has_told = false
}

// Goes back to the whole street, and keeps the verdict.
pub fn step_back() {
  @film = none
  @is_playing = false
}

pub fn wind_to(to: F64) {
  @is_playing = false
  move_to(to)
}

pub fn skip_to_end() { wind_to(@film?.seconds() else return) }

pub fn play_or_pause() {
  if @seconds >= (@film?.seconds() else return) { @seconds = 0.0 }
  @is_playing = not @is_playing
}

fn move_to(to: F64) {
  reel = @film else return
  @seconds = to.clamp(0.0, reel.seconds())
  if @seconds >= reel.climax() { @has_told = true }
  if @seconds >= reel.seconds() { @is_playing = false }
}

task roll {
  run while @is_playing

  var last = await Window.next_frame()
  loop {
    passed = await next_tick(edit last)
    move_to(@seconds + passed)
  }
}
