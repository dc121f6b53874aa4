// The latest shift, which the browser keeps between visits.
import storage
import ./dispatch/shift { Bookmark, Shift }

const key = "shift"

live saved = storage.slot<Bookmark?>(key, none, shows_notice: false)

pub live bookmark = @saved.value

pub fn save(shift: Shift) {
  save_if_possible(shift)

  // An older bookmark would lead back to fares that have been seen since.
  if @saved.has_failed { forget() }
}

// For a change that leaves the older bookmark with the right answers, so that it's worth keeping.
pub fn save_if_possible(shift: Shift) { @saved.set(shift.bookmark()) }

pub fn forget() { _ = Storage.set(:local, key, none) }
