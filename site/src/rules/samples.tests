// Tales for the other tests to share.
import ./events { Event }
import ./tale { Tale, retell }

// This one was worked out by hand.
pub const kite_night: List<Event> = [
  :lantern, :cloudburst, :salute, :floating_gate, :reflection, :clean_sweep, :mother, :life_raft,
]

// The choices of a tale whose bell rings long before it wakes the mayor.
pub const nine_causes: List<Event> = [
  :life_raft, :clean_sweep, :reflection, :floating_gate, :mother, :alarm_clock, :cloudburst,
  :lantern, :tangle,
]

pub fn told(choices: [Event]) -> Tale { retell(choices) else panic("these choices are refused") }

// Makes one choice for each pair of dice, or stops sooner if the tale is finished.
pub fn rolled(dice: [(u8, u8)]) -> Tale {
  var so_far = Tale()
  for (first, second) in dice {
    facts = so_far.unexplained()
    if facts.is_empty() { break }
    causes = so_far.offers(facts[Int(first) % facts.size])
    so_far = so_far.with_cause(causes[Int(second) % causes.size]) else panic("an offer was refused")
  }

  so_far
}

// Tries to move one event a place later for each die.
pub fn rearranged(usual: Tale, dice: [u8]) -> Tale {
  var so_far = copy usual
  for die in dice {
    at = Int(die) % usual.events.size
    if so_far.swapped(at, at + 1) is some(moved) { so_far = moved }
  }

  so_far
}
