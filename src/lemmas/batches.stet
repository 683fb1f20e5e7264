// Two inductions down the line of stages, for a board that has no gap.
part of batches

// No stage has finished more than arrived.
proof fn totals_only_fall(pools: [Pool], arrived: Int, stage_count: Size) {
  require follow_on(pools, arrived) and stage_count <= pools.size
  require every pool in pools { pool.backlog.size >= 0 }

  claim every at in 0..=stage_count { finished_by(pools, arrived, at) <= arrived }

  if stage_count > 0 { totals_only_fall(pools, arrived, stage_count - 1) }
}

// What the first few stages hold of a shift is all of it that the last of them hasn't finished.
proof fn held_in_all(held: [Int], arrived: [Size], i: Size, pools: [Pool], stage_count: Size) {
  require follow_on(pools, arrived.sum()) and i < arrived.size
  require stage_count <= pools.size and held.size == pools.size
  require every at, pool in pools {
    pool.backlog.size >= 0
      and held[at] == flow.held_from(arrived, i, pool.backlog.total_in, pool.backlog.total_out())
  }

  claim held[..stage_count].sum()
    == arrived[i] - flow.among_first(arrived, i, finished_by(pools, arrived.sum(), stage_count))

  if stage_count > 0 { held_in_all(held, arrived, i, pools, stage_count - 1) }
}
