import ./samples { kite_night, rolled }
import ./timeline { makes_sense, sole_mishap }

test "a cause can't be brought about by its own effect, directly or at a distance" {
  expect clash([:floating_gate], :sluice_rope) == :own_cause
  expect clash([:floating_gate, :bunting], :cloudburst) == :own_cause
  expect clash([:picnic, :bunting], :cloudburst) is none
}

test "the goat can't go from the square both to the car and down the river" {
  expect clash([:speech], :sluice_rope) == :two_places(:goat, :speech)
  expect clash([:speech], :bell_rope) is none
}

test "a fact isn't brought about twice" {
  expect clash([:misheard], :life_raft) == :already_explained(:engaged)
}

test "the palm can't both catch the piano upright and be bent" {
  expect clash([:eviction], :tow_rope) == :two_places(:palm, :eviction)
  expect clash([:eviction], :inspection) is none
}

test "nobody can dodge the car once it has stopped" {
  // The crash would start the flood that raises the dough, which they dive into before the crash.
  expect clash([:soft_landing, :short_cut, :wet_yeast], :cloudburst) == :out_of_order
  expect clash([:soft_landing, :short_cut, :wet_yeast], :fire_drill) is none
}

test "there's only one mishap, though it may set off several things" {
  expect clash([:picnic], :own_goal) == :second_mishap
  expect clash([:picnic], :jam) is none
}

test "a cause fits exactly when there's no clash to name" (dice: List<(u8, u8)>) {
  set_time_limit(120s)
  chosen = rolled(dice).choices
  for cause in Event.all { expect fits(chosen, cause) == (clash(chosen, cause) is none) }
}

test "the events of a whole night are put back in order, with the piano last" {
  night = find_whole_night(kite_night.reversed()) else panic("no night")
  expect night.size == kite_night.size and night.last() == :life_raft
  expect makes_sense(night) and sole_mishap(night) == :kite
}

test "causes that don't clash may still have no night behind them" {
  expect clash([:duet], :eviction) is none
  expect find_whole_night([:duet, :eviction]) is none
}
