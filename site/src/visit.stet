// Which shift a visit opens: a friend's link, the one that the browser has kept, or a new one.
import router
import ./dispatch/docket { Docket, fare_count }
import ./dispatch/shift { Bookmark, Shift }
import ./game
import ./kept

// A friend's link names the fares that they answered. It's on offer unless it's for the kept shift.
pub live invitation = link_to_other_fares()

// Otherwise the page offers the kept shift, if there is one.
pub live bookmark: Bookmark? = if @invitation is none { kept.bookmark } else { none }

fn link_to_other_fares() -> Docket? {
  link = try Docket.read(try router.query("shift"))
  if kept.bookmark is some(it) and it.is_for(link) { none } else { link }
}

pub fn start() {
  if game.phase is not (:welcome | :finished) { return }
  game.take_up(Shift(@invitation else Docket(Random.below(1_000_000))))
}

pub fn carry_on() {
  if game.phase != :welcome { return }
  resumed = Shift.resume(@bookmark else return) else return kept.forget()
  game.take_up(resumed)
}

// This runs as the page opens, and also if another tab finishes the shift.
task reopen_report {
  run while game.phase == :welcome and @bookmark?.answered() == fare_count

  carry_on()
}

// Back or Forward may bring a page back without loading it. That still has the shift as it was
// left, and would save it over a newer one. So if what's kept has changed, it starts from the first
// screen, as a reload does.
task catch_up {
  loop {
    await Window.wait_for(["pagehide"])
    left = kept.text()
    await Window.wait_for(["pageshow"])
    kept.read_again()
    if kept.text() != left { game.return_to_welcome() }
  }
}

// A link is used up once the first screen has gone. If it stayed in the address, a reload during a
// later shift would offer its fares again.
task drop_link {
  run while game.phase != :welcome

  if router.query("shift") is not none { router.replace("?") }
}
