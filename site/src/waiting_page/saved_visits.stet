// Visits are kept in the tab's own storage, which lasts as long as Back can reach them.
import browser
import json
import router
import ./visit { Visit }

const prefix = "visit/"

pub fn save(visit: Visit) {
  if Storage.set(:session, "{prefix}{visit.id}", json.encode(visit)) { return }

  // What's stored is now out of date, and the earlier visits may be what has used up the room.
  for key in Storage.keys(:session) {
    if key.starts_with(prefix) { _ = Storage.set(:session, key, none) }
  }
}

// This is none unless the instructor has come Back to that visit, and it's still known.
pub fn resume(id: Str) -> Visit? {
  // This goes first, since a server that draws the screen has nothing stored and no browser to ask.
  saved = try Storage.get(:session, "{prefix}{id}")
  if has_come_back() { json.try_decode<Visit>(saved) } else { none }
}

// The browser's record of how the page was loaded, which has other fields too.
data PageLoad { type: Text }

PageLoad is json.Json

fn has_come_back() -> Bool {
  if router.arrival is not :loaded { return router.arrival is :back_forward }

  // Back from another site loads the page too, and the router doesn't tell that from a reload.
  load = window.performance.get_entries_by_type("navigation").first() else return false
  json.try_decode<PageLoad>(load.as_json())?.type == "back_forward"
}
