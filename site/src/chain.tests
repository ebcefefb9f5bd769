import ./rules/samples { rolled }

// The cards that someone would reach by following the strings from a slot with a finger.
fn followed(chain: Chain, start: Slot) -> List<Knot> {
  chain.strings
    .filter(((from, _)) => (from.column, from.y) == (start.column, start.y))
    .flat_map(((_, to)) => if to.is_card { List.filled(1, to.knot) } else { followed(chain, to) })
}

test "strings lead from each card to just what it causes, and no cards overlap" (
  dice: List<(u8, u8)>,
) {
  set_time_limit(120s)
  so_far = rolled(dice)
  chain = lay_out(so_far)
  expect chain.cards.size == so_far.events.size + so_far.loose_ends().size + 1
  for card in chain.cards {
    expect card.y.abs() + card_height / 2 <= chain.height / 2
    reached = followed(chain, card)
    for other in chain.cards {
      expect reached.has(other.knot) == card.knot.leads_to(other.knot)
      expect card == other or card.column != other.column or (card.y - other.y).abs() >= card_height
    }
  }
}
