// Inductions over a stage's shifts, and down the line of stages.
part of queues

// Each further parcel adds 0 or 1, and one that hasn't left the stage adds 0.
pub proof fn removed_grows_slowly(exits: [Exit], fewer: Int, more: Int) {
  about removed_among(exits, fewer), removed_among(exits, more)

  claim if fewer <= more {
    0
      <= removed_among(exits, more) - removed_among(exits, fewer)
      <= min(more, total_out(exits)) - min(fewer, total_out(exits))
  }

  if exits.size > 0 { removed_grows_slowly(exits[..exits.size - 1], fewer, more) }
}

pub proof fn kept_grows_slowly(upstream: [List<Exit>], fewer: Int, more: Int) {
  about kept_among(upstream, fewer), kept_among(upstream, more)

  claim if fewer <= more {
    0 <= kept_among(upstream, more) - kept_among(upstream, fewer) <= more - fewer
  }

  if upstream.size > 0 {
    kept_grows_slowly(upstream[..upstream.size - 1], fewer, more)
  }
}

proof fn later_shifts_remove_later_parcels(exits: [Exit], shift_count: Size, count: Int) {
  require shift_count <= exits.size and count <= total_out(exits[..shift_count])

  claim removed_among(exits, count) == removed_among(exits[..shift_count], count)

  if shift_count < exits.size {
    later_shifts_remove_later_parcels(exits, shift_count + 1, count)
  }
}
