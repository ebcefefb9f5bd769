import ../rules/events { Event }
import ../rules/timeline { is_needed }

test "no loose end's pin covers another's" {
  // The goat is up the palm only in tales that have already explained the piano there.
  pinned = Fact.all
    .filter(fact => fact.kind == :odd and is_needed(Event.all, fact) and fact != :goat_in_palm)
    .map(mark)
  for i, pose in pinned {
    for other in pinned[..i] {
      expect max((pose.middle() - other.middle()).abs(), (pose.top() - other.top()).abs()) >= 65
    }
  }
}
