// All that scrolls the page. styles/scrolling.css says how much room is left round what's shown.
//
// | When                                            | What's shown                          |
// |-------------------------------------------------|---------------------------------------|
// | A fact is picked or left, or the tale changes   | The top of the panel                  |
// | A hint is asked for                             | The offer that it marks               |
// | The film starts, or is turned to a scene        | The film                              |
// | A move disables the button that made it         | The pair of Move buttons              |
// | The keyboard reaches a button                   | That button, clear of what's over it  |
// | The film grows over the button with the focus   | That button                           |
// | Back, Forward or a reload (by Stet's router)    | Where the page was left, and then the |
// |                                                 | film if it's playing                  |
//
// The board's arrows scroll only the board, and are in views/cork.stet.
import browser
import page { Rect }
import ./rules/events { Event }

// The panel has new contents, so the focus goes to their heading. Until the tale is finished, "Best
// still possible" is above that.
pub fn show_top_of_panel() {
  Window.focus("panel-heading")
  Window.scroll_into_view("standing")
}

// The marked offer may be a long way down the list.
pub fn show_offer(cause: Event) { Window.scroll_into_view("offer-{cause.name}") }

// In a small window, the panel is a long way below the film.
pub fn show_film() { Window.scroll_into_view("film") }

// The browser scrolls to whatever is given the focus.
pub fn focus_move_buttons() { Window.focus("moves") }

// Shows the film when this appears, and again after each Back or Forward.
//
// After those or a reload, the router scrolls to where the page was left, and keeps trying if the
// page is now too short. So it's given room to get there, and then the film has its turn, before
// either is seen.
pub view ShowFilmAfterRouter() {
  var is_routers_turn = true

  task take_turns {
    loop {
      _ = await Window.next_frame()
      @is_routers_turn = false
      show_film()
      await Window.wait_for(["popstate", "pageshow"])
      @is_routers_turn = true
    }
  }

  if @is_routers_turn { <div class="room-to-scroll"></div> }
}

// Room for the focus ring, and for the border of whatever is beside it.
const ring = 8.0

// These scroll under the notices at the foot of the window, and on a phone under the stage.
const coverable_button = ":is(.panel, .board) button:focus-visible"

// The element that had the focus when another window came in front. It gets the focus again on the
// way back, which isn't the keyboard reaching it.
var focused_when_window_left: Element? = none

// When the focus only moves within the page, the active element is now the body.
pub fn note_focus_leaving() { @focused_when_window_left = document.active_element }

// The browser may leave a button partly hidden, and doesn't know what lies over it.
pub fn show_focused_button() {
  button = document.active_element else return

  // A button that scrolled when it was pressed would slip out from under the click.
  if button == @focused_when_window_left or not button.matches("button:focus-visible") { return }
  button.scroll_into_view(block: :nearest, inline: :nearest)
  if overlap_with(".toasts") is some((ringed, notices)) {
    window.scroll_by(top: bottom(ringed) - notices.y)
  }

  if depth_under_stage() is some(depth) { window.scroll_by(top: -depth) }
}

var film_height = 0.0

// The film grows with a longer subtitle. A button that was already scrolled under it stays there.
pub fn keep_focus_clear_of(film: HTMLElement) {
  observer = ResizeObserver(_ => {
    height = film.get_bounding_client_rect().height
    growth = height - replace(edit @film_height, height)
    depth = depth_under_stage() else return
    if depth <= growth + ring { window.scroll_by(top: -depth) }
  })

  observer.observe(film)
}

fn depth_under_stage() -> F64? {
  (ringed, stage) = try overlap_with(".stage")
  bottom(stage) - ringed.y
}

// The boxes of the button that has the focus, with its ring, and of what lies over it.
fn overlap_with(selector: Str) -> (Rect, Rect)? {
  (button, cover) = (try page.rect(coverable_button), try page.rect(selector))
  ringed = Rect { ..button, y: button.y - ring, height: button.height + 2.0 * ring }
  if ringed.overlaps(cover) { (ringed, cover) } else { none }
}

fn bottom(box: Rect) -> F64 { box.y + box.height }
