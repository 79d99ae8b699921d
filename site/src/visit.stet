// What one visit to an assignment's waiting page has shown. A visit begins when the page's link is
// followed or it's reloaded, and goes on when the instructor comes Back to it.
import json { Json }
import ../../src/batches { Shown }

pub data Row { shown: Shown, is_new: Bool }

Row is Json

// The rows are in the page's order.
pub data Visit { id: Text, rows: List<Row> }

pub Visit is Json

pub fn Visit.begin(id: Str, waiting: [Shown]) -> Visit {
  Visit { id, rows: waiting.map(shown => Row { shown, is_new: false }) }
}

fn Visit.has(self, shown: Shown) -> Bool { @rows.any(it => it.shown == shown) }

// A piece that has dropped off is forgotten, so it's new work if it ever waits again.
pub fn Visit.keep_only(edit self, waiting: [Shown]) { @rows.retain(it => waiting.has(it.shown)) }

pub fn Visit.show_new_work(edit self, waiting: [Shown]) {
  @rows += waiting.filter(it => not @has(it)).map(shown => Row { shown, is_new: true })
}
