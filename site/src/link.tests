import ./rules/samples { nine_causes, rearranged, rolled, told }
import ./rules/tale { retell }

test "a friend gets any tale's scenes in the order that they were left in" (
  dice: [(u8, u8); 28],
  moves: List<u8>,
) {
  set_time_limit(120s)
  usual = rolled(dice)
  moved = rearranged(usual, moves)
  theirs = retell(read(write(usual.choices)) else panic("unreadable")) else panic("refused")
  expect read_scenes(theirs, write_scenes(usual, moved)).events == moved.events
}

test "the scenes are written from first to last, unless that's the usual order" {
  usual = told(nine_causes)
  expect write_scenes(usual, usual) is none
  expect write_scenes(usual, usual.swapped(7, 8) else panic("refused"))
    == "lantern-tangle-cloudburst-floating_gate-reflection-clean_sweep-alarm_clock-life_raft-mother"
}

test "a list that can't be used leaves the usual order" {
  middle = "cloudburst-floating_gate-reflection-clean_sweep-alarm_clock"
  listed = each(
    "",
    "kraken",
    "lantern-tangle",
    "lantern-tangle-{middle}-life_raft-mother-",
    "lantern-tangle-{middle}-life_raft-mother-mother",
    "lantern-tangle-{middle}-life_raft-life_raft",
    "lantern-tangle-{middle}-life_raft-mother-wet_yeast",
    "tangle-lantern-{middle}-life_raft-mother",
    "lantern-{middle}-tangle-life_raft-mother",
  )
  usual = told(nine_causes)
  expect read_scenes(usual, "lantern-tangle-{middle}-life_raft-mother") != usual
  expect read_scenes(usual, listed) == usual
}
