// Inductions down the line of stages. All but the first are for a board that has no gap.
part of batches

// Each parcel that arrived is at one of the first few stages, or was removed there, or is past
// them.
pub proof fn none_is_lost(pools: [Pool], arrived: Int, exits: [List<Exit>], stage_count: Size) {
  require follow_on(pools, arrived, exits) and stage_count <= pools.size

  claim arrived
    == pools[..stage_count].sum(it => it.backlog.size)
      + pools[..stage_count].sum(it => it.backlog.removed)
      + finished_by(pools, arrived, stage_count)

  if stage_count > 0 { none_is_lost(pools, arrived, exits, stage_count - 1) }
}

// No stage has finished more than the arrivals that haven't been removed there or further up.
proof fn totals_only_fall(pools: [Pool], arrived: Int, exits: [List<Exit>], stage_count: Size) {
  require follow_on(pools, arrived, exits) and stage_count <= pools.size
  require every pool in pools { pool.backlog.size >= 0 }

  claim every at in 0..=stage_count {
    finished_by(pools, arrived, at) <= kept_among(exits[..at], arrived)
  }

  if stage_count > 0 { totals_only_fall(pools, arrived, exits, stage_count - 1) }
}

// What the first few stages hold of a shift is all of it that they haven't removed, and that the
// last of them hasn't finished.
proof fn held_in_all(
  held: [Int],
  arrived: [Size],
  exits: [List<Exit>],
  i: Size,
  pools: [Pool],
  stage_count: Size,
) {
  require follow_on(pools, arrived.sum(), exits) and i < arrived.size
  require stage_count <= pools.size and held.size == pools.size
  require every at, pool in pools {
    pool.backlog.size >= 0
      and held[at]
        == flow.held_from(arrived, exits[..at], i, pool.backlog.total_in, pool.backlog.total_out())
  }

  claim held[..stage_count].sum()
    == flow.kept_from(arrived, exits[..stage_count], i) - flow.among_first(
      arrived,
      exits[..stage_count],
      i,
      finished_by(pools, arrived.sum(), stage_count),
    )

  if stage_count > 0 {
    held_in_all(held, arrived, exits, i, pools, stage_count - 1)
    one_stage_on(arrived, exits[..stage_count], i, pools[stage_count - 1].backlog.total_in)
  }
}

// Of a shift's parcels that have reached the last of these stages, it holds those that it has
// neither removed nor finished.
proof fn one_stage_on(arrived: [Size], exits: [List<Exit>], i: Size, came_in: Int) {
  require i < arrived.size and exits.size > 0 and total_out(exits[exits.size - 1]) <= came_in

  spec upstream = exits[..exits.size - 1]
  spec last = exits[exits.size - 1]
  claim flow.held_from(arrived, upstream, i, came_in, total_out(last))
    == flow.among_first(arrived, upstream, i, came_in)
      - (flow.kept_from(arrived, upstream, i) - flow.kept_from(arrived, exits, i))
      - flow.among_first(arrived, exits, i, last.sum(it => it.finished))

  (from, to) =
    (kept_among(upstream, arrived[..i].sum()), kept_among(upstream, arrived[..i + 1].sum()))
  queues.removed_grows_slowly(last, from, to)
  queues.removed_grows_slowly(last, from, total_out(last))
  queues.removed_grows_slowly(last, to, total_out(last))
}
