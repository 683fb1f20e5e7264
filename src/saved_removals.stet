// The only code that changes removals. It keeps their totals and the reported shifts in step with
// them.
part of state

pub fn State.add_removal(edit self, removal: Removal) {
  @list_shift(removal.shift)

  // None is ever deleted, so this numbers them in the order that they were recorded.
  @removals.insert(
    (removal.shift.day.year_month().first_day(), @removals.size()),
    Private(nobody, removal),
  )
  @removed.put(removal.total_key(), @removed_at(removal.total_key()) + removal.count)
}

// `removal` is the one that's saved under `key`.
pub fn State.cancel_removal(
  edit self,
  key: (Date, Int),
  removal: Removal,
  cancellation: Cancellation,
) {
  starts = removal.shift.starts
  if not @shifts.has(starts) { panic("an uncancelled removal's shift exists") }
  @removals.put(key, Private(nobody, Removal { ..removal, cancellation }))

  // The rules' proofs use this.
  prove identical(@saved_removal(key), some(Removal { ..removal, cancellation }))

  left = @removed_at(removal.total_key()) - removal.count
  if left == 0 {
    @removed.remove(removal.total_key())
  } else {
    @removed.put(removal.total_key(), left)
  }

  @unlist_if_empty(starts)
}

// How many parcels were removed in one shift at one stage, given the shift's start and the stage's
// id.
pub fn State.removed_at(self, key: (Moment, Int)) -> Size { @removed.get(key) else 0 }

// A removal as it's saved. Only claims can use this, so it shows nobody anything.
pub spec fn State.saved_removal(self, key: (Date, Int)) -> Removal? {
  stored = try @removals.row(key)
  inside(stored)
}

fn Removal.total_key(self) -> (Moment, Int) { (@shift.starts, @stage.id) }

// A cancelled removal counts for nothing.
pub fn Removal.parcels(self) -> Size {
  if @cancellation is none { @count } else { 0 }
}
