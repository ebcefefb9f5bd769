// Keeps a button in view when the keyboard reaches it. The browser may leave one partly hidden, and
// doesn't know what lies over it.
import browser
import page { Rect }

// Room for the focus ring, and for the border of whatever is beside it.
const ring = 8.0

// A button keeps the focus while another window is in front, and gets it again afterward.
var kept_by: Element? = none

pub fn note_leaving() { @kept_by = document.active_element }

pub fn bring_into_view() {
  button = document.active_element else return

  // A button that scrolled when it was pressed would slip out from under the click.
  if button == @kept_by or not button.matches("button:focus-visible") { return }
  button.scroll_into_view(block: :nearest, inline: :nearest)
  if not button.matches(":is(.panel, .board) *") { return }

  // Notices stay at the foot of the window, and on a phone the stage stays at the top.
  if page.rect(".toasts") is some(notices) and ring_round(button).overlaps(notices) {
    window.scroll_by(top: bottom(ring_round(button)) - notices.y)
  }

  if page.rect(".stage") is some(stage) and ring_round(button).overlaps(stage) {
    window.scroll_by(top: ring_round(button).y - bottom(stage))
  }
}

fn ring_round(button: Element) -> Rect {
  box = button.get_bounding_client_rect()
  Rect { x: box.x, y: box.y - ring, width: box.width, height: box.height + 2.0 * ring }
}

fn bottom(box: Rect) -> F64 { box.y + box.height }
