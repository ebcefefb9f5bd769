// Steps and questions that the page tests share.
import test_tabs { BoundingBox, BrowserTab, css, open_blank_tab }
import ./rules/facts { Fact }

pub const readme: [u8] = embed "../../README.md"

pub const kite_tale =
  "/?tale=life_raft-mother-cloudburst-lantern-clean_sweep-floating_gate-reflection-salute"

// Only "The bell is ringing" is left to explain, and "The tangle" makes this `nine`.
pub const one_short_of_nine =
  "/?tale=life_raft-clean_sweep-reflection-floating_gate-mother-alarm_clock-cloudburst-lantern"

pub const nine = "{one_short_of_nine}-tangle"

// This is unfinished, has two facts in frames, and has a board that's wider than a phone.
pub const two_frames = "/?tale=rocket_piano-shunt-top_note"

// No tale has more than these 16 causes.
pub const longest = "/?tale=catapult-anthem-speech-sting-captive_audience-standoff-wrong_time-tow_rope-launch-brick-alarm_clock-cloudburst-bullseye-own_goal-bunting-unattended"

pub fn open_sized(address: Str, width: Int, height: Int) -> BrowserTab {
  tab = open_blank_tab()
  tab.resize(width, height)
  tab.visit(address)
  tab
}

pub fn take_out(tab: BrowserTab, cause: Str) {
  tab.click("Take out: {cause}")
  tab.click("Take it out")
}

// The kite's has to be the only tale in the album.
pub fn watch_kite_tale(tab: BrowserTab) {
  tab.click("Album 1/4")
  tab.click("Watch: Pip lets go of a kite")
}

// What the album shows for each mishap, once its button says that this many have been found.
pub fn scores(tab: BrowserTab, found: Int) -> List<Text> {
  tab.click("Album {found}/4")
  shown = tab.texts(css(".score"))
  tab.click("Close")
  shown
}

pub fn scroll_to_foot(tab: BrowserTab) { tab.scroll_by(css("html"), 0.0, 5000.0) }

pub fn subtitle(tab: BrowserTab) -> Text { tab.texts(css(".subtitles strong")).join("") }

pub fn explain(tab: BrowserTab, fact: Str, cause: Str) {
  tab.click(fact)
  tab.click(cause)
}

// What the large picture draws, apart from whatever is in its ordinary place.
pub fn oddities(tab: BrowserTab) -> List<Fact> {
  Fact.all.filter(
    fact => fact.kind != :ordinary
      and tab.count(css(":is(.town, .cinema) [data-fact={fact.name}]")) > 0
  )
}

pub fn listed(tab: BrowserTab) -> List<Text> { tab.texts(css(".loose-ends .sentence")) }

// The best still possible from the sandwich, the kite, the ball and the sneeze.
pub fn standing(tab: BrowserTab) -> List<Text> { tab.texts(css(".standing .best")) }

// Whether nothing cuts off or covers any of the element, in a window of this size. The browser
// scrolls by whole pixels, so the element's foot may be out by less than half of one. So may its
// top, if it `is_flush` with the top of the window.
pub fn is_in_view(
  tab: BrowserTab,
  selector: Str,
  width: Int,
  height: Int,
  is_flush: Bool = false,
) -> Bool {
  // The boxes that scroll the element come first, and it's last.
  boxes = tab.bounding_boxes(css(":is(.cork, .panel):has({selector}), {selector}"))
  element = boxes[boxes.size - 1]
  window = BoundingBox { x: 0.0, y: 0.0, width: F64(width), height: F64(height) }
  top = if is_flush { element.y.round() } else { element.y }
  is_cut_off = (boxes[..boxes.size - 1] + [window]).any(
    box => element.x < box.x
      or element.x + element.width > box.x + box.width
      or top < box.y
      or element.y + element.height >= box.y + box.height + 0.5
  )

  covers = css(":is(.stage, .more, .toast):not({selector}, :has({selector}))")
  is_covered = tab.count(covers) > 0 and tab.bounding_boxes(covers).any(it => it.overlaps(element))
  not is_cut_off and not is_covered
}
