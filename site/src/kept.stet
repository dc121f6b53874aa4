// The latest shift, which the browser keeps between visits.
//
// The slot reads and writes it as a Bookmark. Only `text` and `forget` go round that to `Storage`,
// for two things that a slot can't do.
import storage
import ./dispatch/shift { Bookmark, Shift }

const key = "shift"

live saved = storage.slot<Bookmark?>(key, none, shows_notice: false)

pub live bookmark = @saved.value

pub fn save(shift: Shift) {
  @saved.set(shift.bookmark())

  // An older bookmark would lead back to fares that have been seen since.
  if @saved.has_failed { forget() }
}

// A try mustn't cost an answer. So this leaves another tab's answers alone, and if it fails, the
// older bookmark stays.
pub fn save_load_by_hand(shift: Shift) {
  latest = shift.bookmark()
  if @bookmark is some(older) and not older.has_answers_of(latest) { return }
  @saved.set(latest)
}

// A page that has been away may not have been told of a change.
pub fn read_again() { @saved.read_again() }

// Just what's in storage now. The slot's value may be behind, and is none for any damaged text.
pub fn text() -> Text? { Storage.get(:local, key) }

// This removes the key, which works even when storage is full. The slot could only write over it.
pub fn forget() { _ = Storage.set(:local, key, none) }
