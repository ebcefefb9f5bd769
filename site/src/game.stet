// The tale that's being built, and what the player is looking at.
import storage
import extra/undo { History }
import ./link
import ./rules/events { Event }
import ./rules/facts { Fact }
import ./rules/records { Records }
import ./rules/tale { Tale }
import ./scrolling

live linked_tale = link.tale_in_address()

pub live is_link_broken = @linked_tale is none
pub live current = @linked_tale else Tale()

// Only the film follows the order of the scenes. The board and the album go by `current`.
pub live filmed_tale = link.in_order_of_address(@current)

live album = storage.slot("album", Records(), from_text: records.read)
pub live best = @album.value

// This changes whenever a tale is opened, even the same one, so that its film starts afresh.
pub live film_key = "{@openings} {link.write(@current.choices)}"

// What the address listed before each choice or take-out since the tale was opened.
var history = History<List<Event>>.new(max_steps: Size.max_items())
pub live can_undo = @history.can_undo() or not @current.choices.is_empty()

var openings = 0
var last_picked: Fact? = none
var last_previewed: Event? = none

pub data Hint { mishap: Fact, cause: Event }
pub var hint: Hint? = none

// The address can change at any time, so these count only while they still make sense.
pub live picked = @current.loose_ends().first_where(fact => fact == @last_picked)
pub live offers = if @picked is some(fact) { @current.offers(fact) } else { List<Event>() }
pub live previewed = @offers.first_where(cause => cause == @last_previewed)

// A hint is for one tale. So is a preview, and Back and Forward can remove its button, which then
// never hears the pointer leave.
task forget_preview_and_hint {
  restart on @current.choices

  @last_previewed = none
  @hint = none
}

// Back and Forward open a tale afresh, even if they come from another site to a page that was kept.
task forget_history {
  loop {
    await Window.wait_for(["popstate", "pageshow"])
    @history.clear()
  }
}

pub fn pick(fact: Fact?) {
  if fact != @picked { @hint = none }
  @last_picked = fact
  @last_previewed = none
  scrolling.show_top_of_panel()
}

pub fn ask_hint(mishap: Fact) {
  fact = @picked else @current.unexplained()[0]
  cause = @current.hint(mishap, fact) else panic("a mishap within reach has a hint")
  pick(fact)
  @hint = Hint { mishap, cause }
  scrolling.show_offer(cause)
}

pub fn preview(cause: Event?) { @last_previewed = cause }

pub fn open(choices: [Event]) {
  @history.clear()
  show(choices)
}

fn change_to(changed: Tale) {
  @history.record(copy @current.choices)
  show(changed.choices)
}

fn show(choices: [Event]) {
  @openings += 1
  pick(none)
  link.go_to(choices)
}

pub fn choose(cause: Event) {
  longer = @current.with_cause(cause) else return
  if longer.mishap() is not none { @album.change(it => it.enter(longer)) }
  change_to(longer)
}

pub fn take_out(cause: Event) { change_to(@current.without(cause)) }

pub fn undo() {
  var choices = copy @current.choices
  if @history.undo(edit choices) or choices.pop() is not none { show(choices) }
}

// The film's scenes are counted from 0, which is the mishap's and has no event.
fn with_scene_moved(from: Int, to: Int) -> Tale? { @filmed_tale.swapped(from - 1, to - 1) }

pub fn can_move_scene(from: Int, to: Int) -> Bool { with_scene_moved(from, to) is not none }

// This is no step for Undo or Back, and the film keeps its place.
pub fn move_scene(from: Int, to: Int) {
  moved = with_scene_moved(from, to) else panic("a button that can't move its scene is disabled")
  link.set_order(@current, moved)
}
