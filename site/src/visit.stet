// What one visit to an assignment's waiting page has shown. A visit begins when the page's link is
// followed or it's reloaded, and goes on when the instructor comes Back to it.
import json { Json }
import ../../src/batches { Shown }

pub data Row { shown: Shown, is_new: Bool }

Row is Json

pub data Visit { id: Text, rows: List<Row> }

pub Visit is Json

pub fn Visit.begin(id: Str, waiting: [Shown]) -> Visit {
  Visit { id, rows: waiting.map(shown => Row { shown, is_new: false }) }
}

pub fn Visit.has(self, shown: Shown) -> Bool { @rows.any(it => it.shown == shown) }

pub fn Visit.show_new_work(edit self, waiting: [Shown]) {
  @rows += waiting.filter(it => not @has(it)).map(shown => Row { shown, is_new: true })
}
