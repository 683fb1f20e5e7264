// Two inductions down the line of stages, for a board that has no gap.
part of batches

// No stage has finished more than the arrivals that haven't been removed there or further up.
proof fn totals_only_fall(pools: [Pool], arrived: Int, exits: [List<Exit>], stage_count: Size) {
  require follow_on(pools, arrived, exits) and stage_count <= pools.size
  require every pool in pools { pool.backlog.size >= 0 }

  claim every at in 0..=stage_count {
    finished_by(pools, arrived, at) <= kept_among(exits[..at], arrived)
  }

  if stage_count > 0 { totals_only_fall(pools, arrived, exits, stage_count - 1) }
}

// What the first few stages hold of a shift is all of it that they haven't removed, and that the
// last of them hasn't finished.
proof fn held_in_all(
  held: [Int],
  arrived: [Size],
  exits: [List<Exit>],
  i: Size,
  pools: [Pool],
  stage_count: Size,
) {
  require follow_on(pools, arrived.sum(), exits) and i < arrived.size
  require stage_count <= pools.size and held.size == pools.size
  require every at, pool in pools {
    pool.backlog.size >= 0
      and held[at]
        == flow.held_from(arrived, exits[..at], i, pool.backlog.total_in, pool.backlog.total_out())
  }

  claim held[..stage_count].sum()
    == flow.kept_from(arrived, exits[..stage_count], i) - flow.among_first(
      arrived,
      exits[..stage_count],
      i,
      finished_by(pools, arrived.sum(), stage_count),
    )

  if stage_count > 0 { held_in_all(held, arrived, exits, i, pools, stage_count - 1) }
}
