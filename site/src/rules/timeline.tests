import ./samples { kite_night }

expect loose_ends([]) == [:piano_in_palm, :goat_in_car, :engaged]
expect loose_ends([:high_water]) == [:piano_afloat, :goat_in_car, :engaged, :flood]
expect loose_ends([:life_raft]) == [:piano_afloat, :goat_in_car, :rivals_adrift]

test "a whole night makes sense, and comes down to its mishap" {
  expect makes_sense(kite_night)
  expect sole_mishap(kite_night) == :kite
}

test "a night isn't over while anything odd is left, or if it takes two mishaps" {
  expect sole_mishap([]) is none
  expect loose_ends(kite_night[1..]) == [:fireworks] and sole_mishap(kite_night[1..]) is none
  with_sneeze = kite_night.map(event => if event == :salute { Event.bless_you } else { event })
  expect loose_ends(with_sneeze) == [:kite, :sneeze] and sole_mishap(with_sneeze) is none
}

test "a cause can't come after its effect" {
  expect makes_sense([:last_dance, :high_water])
  expect not is_in_order([:high_water, :last_dance])
}

test "the goat can't let out the flood that frees her, in either order" {
  expect not is_in_order([:sluice_rope, :floating_gate])
  expect not is_in_order([:floating_gate, :sluice_rope])
}

test "the goat can't ring the bell once she has left the square" {
  expect makes_sense([:picnic, :bell_rope, :speech])
  expect not is_in_place([:picnic, :speech, :bell_rope])
}

test "a mishap needs no cause, but it can be used up" {
  expect makes_sense([:jam, :picnic]) and not is_in_place([:picnic, :jam])
  expect makes_sense([:lantern, :tangle]) and not is_in_place([:tangle, :lantern])
}

test "the piano can't leave the hall twice" { expect not is_in_place([:last_dance, :anthem]) }

// Both of these are in order and in place, since all that they need is a loose end.
test "the enemies can't get engaged twice, whether by two events or by the same one" {
  expect makes_sense([:misheard]) and makes_sense([:duet])
  expect not makes_sense([:misheard, :duet])
  expect not makes_sense([:duet, :duet])
}
