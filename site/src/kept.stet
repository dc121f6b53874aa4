// The latest shift, which the browser keeps between visits.
import storage
import ./dispatch/shift { Bookmark, Shift }

const key = "shift"

live saved = storage.slot<Bookmark?>(key, none, shows_notice: false)

pub live bookmark = @saved.value

pub fn save(shift: Shift) {
  @saved.set(shift.bookmark())

  // An older bookmark would lead back to fares that have been seen since.
  if @saved.has_failed { forget() }
}

// A try mustn't cost an answer. So this leaves another tab's answers alone, and if it fails, the
// older bookmark stays.
pub fn save_load_by_hand(shift: Shift) {
  latest = shift.bookmark()
  if @bookmark is some(older) and not older.has_answers_of(latest) { return }
  @saved.set(latest)
}

// Waits until the page has been left, and then brought back by Back or Forward without being loaded
// again. It returns whether what's kept changed in between.
pub fn changes_while_away() -> Bool {
  await Window.wait_for(["pagehide"])
  left = Storage.get(:local, key)
  await Window.wait_for(["pageshow"])
  @saved.read_again()  // The slot may not have been told yet.
  Storage.get(:local, key) != left
}

pub fn forget() { _ = Storage.set(:local, key, none) }
