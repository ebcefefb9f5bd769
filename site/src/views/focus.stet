// Keeps a button in view when the keyboard reaches it. The browser may leave one partly hidden.
import browser

// A button keeps the focus while another window is in front, and gets it again afterward.
var kept_by: Element? = none

pub fn note_leaving() { @kept_by = document.active_element }

pub fn bring_into_view() {
  button = document.active_element else return

  // A button that scrolled when it was pressed would slip out from under the click.
  if button == @kept_by or not button.matches("button:focus-visible") { return }
  button.scroll_into_view(block: :nearest, inline: :nearest)
}
