// Keeps a button in view when the keyboard reaches it. The browser may leave one partly hidden, and
// doesn't know what lies over it.
import browser
import page { Rect }

// Room for the focus ring, and for the border of whatever is beside it.
const ring = 8.0

// These scroll under the notices at the foot of the window, and on a phone under the stage.
const scrolling_button = ":is(.panel, .board) button:focus-visible"

// A button keeps the focus while another window is in front, and gets it again afterward.
var kept_by: Element? = none
var film_height = 0.0

pub fn note_leaving() { @kept_by = document.active_element }

pub fn bring_into_view() {
  button = document.active_element else return

  // A button that scrolled when it was pressed would slip out from under the click.
  if button == @kept_by or not button.matches("button:focus-visible") { return }
  button.scroll_into_view(block: :nearest, inline: :nearest)
  if overlap_with(".toasts") is some((ringed, notices)) {
    window.scroll_by(top: bottom(ringed) - notices.y)
  }

  if depth_under_stage() is some(depth) { window.scroll_by(top: -depth) }
}

// The film grows with a longer subtitle. A button that was already scrolled under it stays there.
pub fn keep_clear_of(film: HTMLElement) {
  observer = ResizeObserver(_ => {
    height = film.get_bounding_client_rect().height
    growth = height - replace(edit @film_height, height)
    depth = depth_under_stage() else return
    if depth <= growth + ring { window.scroll_by(top: -depth) }
  })

  observer.observe(film)
}

fn depth_under_stage() -> F64? {
  (ringed, stage) = try overlap_with(".stage")
  bottom(stage) - ringed.y
}

// The boxes of the button that has the focus, with its ring, and of what lies over it.
fn overlap_with(selector: Str) -> (Rect, Rect)? {
  (button, cover) = (try page.rect(scrolling_button), try page.rect(selector))
  ringed = Rect { ..button, y: button.y - ring, height: button.height + 2.0 * ring }
  if ringed.overlaps(cover) { (ringed, cover) } else { none }
}

fn bottom(box: Rect) -> F64 { box.y + box.height }
