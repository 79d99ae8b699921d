// Keeps the window at a visit's spot, and that spot up to date as the instructor scrolls.
import page
import ./visit { Row, Visit }

// In pixels, this is about the longest page that every browser can lay out.
const far_down = 15_000_000

// A spot is this far down the window, so that the bar along the top of a phone's doesn't cover it.
const spot_y = 72.0

pub fn element_id(row: Row) -> HtmlName { "piece-{row.shown.student_id}" }

fn box(selector: Str) -> page.Rect { page.rect(selector) else panic("it has been drawn") }

fn scrolled_by() -> F64 { -box("html").y }

// How much of the piece is above the spot.
pub fn share_passed(row: Row) -> F64 {
  piece = box(page.id_selector(element_id(row)))
  (spot_y - piece.y) / piece.height
}

fn scroll_into(row: Row, share: F64) {
  piece = box(page.id_selector(element_id(row)))
  top = scrolled_by() + piece.y + share * piece.height - spot_y
  Window.scroll("html", 0, top.round().to_int() else panic("a page's height is a number"))
}

fn scroll_to_spot(visit: Visit) {
  match (visit.spot, visit.ahead.first()) {
    (:top, _) => Window.scroll("html", 0, 0)
    (_, none) => Window.scroll("html", 0, far_down)
    (:start, some(row)) => scroll_into(row, 0.0)
    (:within(share), some(row)) => scroll_into(row, share)
  }
}

// Draw this at the foot of the page.
pub view PlaceKeeper(edit visit: Visit) {
  live rows = @visit.rows()
  var is_arriving = false

  // After Back or a reload, Stet scrolls as far down as the window was, and goes on trying if the
  // page is now too short. So the page is made long enough for a moment, to let that finish first.
  task arrive {
    restart on @visit.id

    @is_arriving = true
    for _ in 0..2 { _ = await Window.next_frame() }
    @is_arriving = false
  }

  task keep_place {
    run while not @is_arriving
    restart on @rows

    await next_draw()
    scroll_to_spot(@visit)
    loop {
      await Window.wait_for(["scroll"])
      note_spot()
    }
  }

  fn note_spot() {
    // News of a scroll comes late, and mustn't replace the piece whose link was pressed after it.
    if @visit.ahead.first() is some(row) and @visit.spot == :within(share_passed(row)) { return }
    if scrolled_by() <= 0.0 { return @visit.move_to(0, :top) }
    position = @rows.partition_point(row => share_passed(row) >= 1.0)
    row = @rows.get(position) else return @visit.move_to(position, :start)
    @visit.move_to(position, :within(share_passed(row)))
  }

  if @is_arriving { <div style.height="{far_down}px"></div> }
}
