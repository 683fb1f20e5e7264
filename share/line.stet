// The line that every parcel goes down: it arrives, and then passes each stage in turn.
//
// A stage's `position` is its place in that line, where Arrivals is 0. Every list of what left each
// stage goes by position.
import json { Json }

pub type StageName = Text
  where not it.is_blank() and it.char_count() <= 40, "Enter a name of up to 40 characters."

pub data Stage { key id: Int, name: StageName }

// All of a stage is meant for the page.
pub Stage is Json

// Clerks are assigned to Arrivals and report for it as they do for any stage. It's always first,
// and has no backlog, since nothing comes before it.
pub const arrivals = Stage { id: 0, name: "Arrivals" }

// A new depot begins with these.
pub const usual_stages: List<Stage> = [
  Stage { id: 1, name: "Document checks" },
  Stage { id: 2, name: "Declaration" },
  Stage { id: 3, name: "Release" },
]

// The chart has this many colors that can be told apart.
pub const max_stages = 8

// How many parcels one clerk saw arrive, or finished, in one shift.
pub type Count = Int where 0 <= it <= 1_000_000, "Enter a whole number from 0 to 1,000,000."

// How many parcels left a stage each way, in one shift or in all of them so far. Those that arrive
// are said to finish Arrivals.
pub data Exit { finished: Size = 0, removed: Size = 0 }

pub fn Exit.plus(self, more: Exit) -> Exit {
  Exit { finished: @finished + more.finished, removed: @removed + more.removed }
}
