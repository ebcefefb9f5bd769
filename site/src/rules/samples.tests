// A whole night, worked out by hand, for the other tests to share.
import ./events { Event }

pub const kite_night: List<Event> = [
  :lantern, :cloudburst, :salute, :floating_gate, :reflection, :clean_sweep, :mother, :life_raft,
]
