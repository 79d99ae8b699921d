// What one visit to an assignment's waiting page has shown, and how far down it the instructor is.
// Following the page's link or reloading it begins a visit, and coming Back resumes one.
import json { Json }
import ../../../src/batches { Shown }

pub data Row { shown: Shown, is_new: Bool }

Row is Json

// The instructor is at the top of the page, at the start of a piece, or at a share of that piece's
// height, which is below 0 if it starts further down their window. A distance down the page
// wouldn't do, since pieces drop off it.
pub type Spot = top | start | within(F64)

Spot is Json

// The page has the `passed` rows and then those `ahead`. The spot is in the first of those ahead,
// and if there's none it's the foot.
pub data Visit { id: Text, passed: List<Row>, ahead: List<Row>, spot: Spot }

pub Visit is Json

pub fn Visit.begin(id: Str, waiting: [Shown]) -> Visit {
  Visit { id, passed: [], ahead: waiting.map(shown => Row { shown, is_new: false }), spot: :top }
}

pub fn Visit.rows(self) -> List<Row> { @passed + @ahead }

// A piece that has dropped off is forgotten, so it's new work if it ever waits again.
pub fn Visit.keep_only(edit self, waiting: [Shown]) {
  // Nothing is added, and nothing that was still to be read is now behind the instructor.
  claim every row in @passed { (old @passed).has(row) and waiting.has(row.shown) }
  claim every row in @ahead { (old @ahead).has(row) and waiting.has(row.shown) }
  claim every row in old @ahead {
    if waiting.has(row.shown) { @ahead.has(row) }
  }

  // They're never put partway through another piece.
  claim if @spot is :within(_) { @ahead.first() == (old @ahead).first() }

  if @spot is :within(_) and @ahead.first() is some(row) and not waiting.has(row.shown) {
    @spot = :start
  }

  @passed = @passed.filter(it => waiting.has(it.shown))
  @ahead = @ahead.filter(it => waiting.has(it.shown))
}

pub fn Visit.show_new_work(edit self, waiting: [Shown]) {
  // What's added is below all the rest, is labeled, and is still to be read from its start.
  claim @passed == (old self).rows() and @spot is :start
  claim every row in @ahead { row.is_new and waiting.has(row.shown) }
  claim every shown in waiting {
    @passed.any(it => it.shown == shown) or @ahead.has(Row { shown, is_new: true })
  }

  rows = @rows()
  @ahead = waiting
    .filter(shown => not rows.any(it => it.shown == shown))
    .map(shown => Row { shown, is_new: true })
  @passed = rows
  @spot = :start
}

pub fn Visit.move_to(edit self, position: Size, spot: Spot) {
  require position <= @rows().size
  claim @rows() == (old self).rows()

  rows = @rows()
  @passed = rows[..position]
  @ahead = rows[position..]
  @spot = spot
}
