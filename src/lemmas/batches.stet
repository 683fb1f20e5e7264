// Inductions down the line, as far as the stage at position `last`. All but the first are for a
// board that has no gap.
part of batches

// Each parcel that arrived is at one of those stages, or was removed there, or is past them.
pub proof fn none_is_lost(pools: [Pool], exits: [List<Exit>], last: Size) {
  require follow_on(pools, exits) and last < exits.size

  claim total_finished(exits[0])
    == pools[..last].sum(it => it.backlog.size)
      + pools[..last].sum(it => it.backlog.removed)
      + total_finished(exits[last])

  if last > 0 { none_is_lost(pools, exits, last - 1) }
}

// No stage has finished more than the arrivals that haven't been removed there or further up.
proof fn totals_only_fall(pools: [Pool], exits: [List<Exit>], last: Size) {
  require follow_on(pools, exits) and last < exits.size
  require every pool in pools { pool.backlog.size >= 0 }

  claim every position in 0..=last {
    total_finished(exits[position]) <= kept_among(exits[1..=position], total_finished(exits[0]))
  }

  if last > 0 {
    totals_only_fall(pools, exits, last - 1)
    prove pools[last - 1].position == last
  }
}

// What those stages hold of a shift is all of it that they haven't removed, and that the last of
// them hasn't finished.
proof fn held_in_all(
  held: [Int],
  arrived: [Size],
  exits: [List<Exit>],
  i: Size,
  pools: [Pool],
  last: Size,
) {
  require follow_on(pools, exits) and last < exits.size and held.size == pools.size
  require arrived.sum() == total_finished(exits[0]) and i < arrived.size
  require every at, pool in pools {
    pool.backlog.size >= 0 and held[at] == held_in(pool, arrived, exits, i)
  }

  claim held[..last].sum()
    == flow.kept_from(arrived, exits[1..=last], i)
      - flow.among_first(arrived, exits[1..=last], i, total_finished(exits[last]))

  if last > 0 {
    held_in_all(held, arrived, exits, i, pools, last - 1)
    prove pools[last - 1].position == last
    one_stage_on(arrived, exits[1..=last], i, total_finished(exits[last - 1]))
  }
}

// Of a shift's parcels that have reached the last of these stages, it holds those that it has
// neither removed nor finished.
proof fn one_stage_on(arrived: [Size], exits: [List<Exit>], i: Size, came_in: Int) {
  require i < arrived.size and exits.size > 0 and total_out(exits[exits.size - 1]) <= came_in

  spec upstream = exits[..exits.size - 1]
  spec last = exits[exits.size - 1]
  claim flow.held_from(arrived, upstream, i, came_in, total_out(last))
    == flow.among_first(arrived, upstream, i, came_in)
      - (flow.kept_from(arrived, upstream, i) - flow.kept_from(arrived, exits, i))
      - flow.among_first(arrived, exits, i, last.sum(it => it.finished))

  (from, to) =
    (kept_among(upstream, arrived[..i].sum()), kept_among(upstream, arrived[..i + 1].sum()))
  queues.removed_grows_slowly(last, from, to)
  queues.removed_grows_slowly(last, from, total_out(last))
  queues.removed_grows_slowly(last, to, total_out(last))
}
