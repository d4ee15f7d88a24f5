// Hallways without end. A size and a number always give the same one, so it can be shared.
import random { Rng }
import ./architect
import ./clutter
import ./job { Job }
import ./words

pub table Bulk | title: Str | letters: Int | corners: Int | changes: Int {
  small        | "Small"    | 5            | 2            | 2
  heavy        | "Heavy"    | 7            | 2            | 3
  awkward      | "Awkward"  | 6            | 3            | 4
}

// Most drafts fail, but quickly, and a good one usually turns up within a second.
pub fn make(bulk: Bulk, number: Int) -> Job {
  candidates = words.of_size(bulk.letters)
  var rng = random.new(number)
  loop {
    word = rng.choice(candidates) else panic("there are no words of this size")
    if draft(edit rng, bulk, word) is some(job) { return job }
  }
}

fn draft(edit rng: Rng, bulk: Bulk, word: Str) -> Job? {
  var plan = try architect.lay_out(edit rng, word, bulk.corners)
  most_changes = bulk.changes + 1
  if not clutter.tighten(edit rng, edit plan, bulk.changes, most_changes) { return none }
  Job.check(plan, most_changes: most_changes)
}
