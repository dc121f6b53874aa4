// Plays the film of one cab, and lets the player stop it or wind it.
import ./dispatch/lineup { Lineup }
import ./frames { next_tick, prefers_stillness }
import ./rules/fare { Place }
import ./rules/route { Route }
import ./street/film { Film }

// For this long after a verdict turns up, a press may have been meant for what was there before.
const reaction_time = 500ms

pub var film: Film? = none
pub var seconds = 0.0
pub var is_playing = false

// Whether the verdict is out. The page keeps it to itself from when the street is cleared until a
// film reaches its climax, or there's a call of `tell`.
pub var has_told = false

// Whether the verdict has only just come, and without being asked for.
pub var has_just_told = false

pub fn show(lineup: Lineup, place: Place) { play(Film(lineup, place), 0.0) }

// The player has done their part, so all that's left is any last push, and the door to shut.
pub fn show_own(lineup: Lineup, route: Route, pushed: Size) {
  own = Film.along(route, lineup, pushed)
  play(own, own.threading_end())
}

fn play(take reel: Film, from: F64) {
  @film = reel
  @seconds = from
  @is_playing = true
  if prefers_stillness() { skip_to_end() }
}

pub fn tell() { @has_told = true }

pub fn tell_unasked() { (@has_told, @has_just_told) = (true, true) }

pub fn clear() {
  @film = none
  @is_playing = false
  @has_told = false
}

// Goes back to the whole street, and keeps the verdict.
pub fn step_back() {
  @film = none
  @is_playing = false
}

pub fn pause() { @is_playing = false }

pub fn wind_to(to: F64) {
  @is_playing = false
  move_to(to)
}

pub fn skip_to_end() { wind_to(@film?.seconds() else return) }

pub fn play_or_pause() {
  if @seconds >= (@film?.seconds() else return) { @seconds = 0.0 }
  @is_playing = not @is_playing
}

fn move_to(to: F64) {
  reel = @film else return
  @seconds = to.clamp(0.0, reel.seconds())
  if @seconds >= reel.climax() { @has_told = true }
  if @seconds >= reel.seconds() { @is_playing = false }
}

task roll {
  run while @is_playing

  var last = await Window.next_frame()
  loop {
    passed = await next_tick(edit last)
    was_secret = not @has_told
    move_to(@seconds + passed)
    if was_secret and @has_told { @has_just_told = true }
  }
}

task let_it_sink_in {
  run while @has_just_told

  await sleep(reaction_time)
  @has_just_told = false
}
