// Proves that the rows which a refiling saves for one client don't depend on another's names or
// notes. Nothing calls this code. Clients' own names aren't in a step at all, and access.stet says
// which rows a client may read.
import ./access { ClientId }
import ./books { Place }
import ./postings { CorrectionRow, EntryRow, Posting, Stamp, records }
import ./pricing
import ./replacing { Old, Outcome, Part, Step, is_allowed, is_outcome_of }

// ## What may differ

spec fn is_renamed(a: Place, b: Place) -> Bool {
  b == Place { ..a, project_name: b.project_name, category_name: b.category_name }
}

// Another client's entry may have any names, and may have been charged on any line. This says
// nothing of any entry's notes.
spec fn is_same_entry(a: Old, b: Old, reader: ClientId) -> Bool {
  (a.id, a.work.worked_on, a.work.minutes) == (b.id, b.work.worked_on, b.work.minutes)
    and is_renamed(a.work.place, b.work.place)
    and (a.charged is none) == (b.charged is none)
    and if a.work.place.client_id == reader {
      a.work.place == b.work.place and a.charged == b.charged
    }
}

// Another client's part may have any names and any notes.
spec fn is_same_part(a: Part, b: Part, reader: ClientId) -> Bool {
  (a.minutes, a.reprices) == (b.minutes, b.reprices)
    and is_renamed(a.place, b.place)
    and if a.place.client_id == reader { a == b }
}

spec fn is_within(step: Step, client_id: ClientId) -> Bool {
  (every entry in step.olds { entry.work.place.client_id == client_id })
    and every part in step.parts { part.place.client_id == client_id }
}

// If a step involves another client, even the reader's old notes may differ, since a misfiled
// entry's notes may be about either.
spec fn differ_in_secrets(a: Step, b: Step, reader: ClientId) -> Bool {
  a.olds.size == b.olds.size
    and a.parts.size == b.parts.size
    and (every at, entry in a.olds { is_same_entry(entry, b.olds[at], reader) })
    and (every at, part in a.parts { is_same_part(part, b.parts[at], reader) })
    and if is_within(a, reader) { a.olds == b.olds }
}

// ## What may not

spec fn same_entries(a: [EntryRow], b: [EntryRow], reader: ClientId) -> Bool {
  a.size == b.size and every at, row in a {
    if reader == row.client_id or reader == b[at].client_id { row == b[at] }
  }
}

spec fn same_corrections(a: [CorrectionRow], b: [CorrectionRow], reader: ClientId) -> Bool {
  a.size == b.size and every at, row in a {
    if reader == row.client_id or reader == b[at].client_id { row == b[at] }
  }
}

// A step, and what's saved for it. refilings.submit is proved to meet `is_saved` for each step.
pub data Run { step: Step, outcome: Outcome, posting: Posting }

spec fn Run.is_saved(self, stamp: Stamp) -> Bool {
  is_outcome_of(@outcome, @step.olds, @step.parts) and records(@posting, @outcome, stamp)
}

pub proof fn secrets_change_no_row(a: Run, b: Run, stamp: Stamp, reader: ClientId) {
  require a.is_saved(stamp), b.is_saved(stamp), differ_in_secrets(a.step, b.step, reader)

  // The database hands out the ids.
  require every at, row in a.posting.entries { row.id == b.posting.entries[at].id }
  claim same_entries(a.posting.entries, b.posting.entries, reader)
  claim same_corrections(a.posting.credits, b.posting.credits, reader)
  claim same_corrections(a.posting.charges, b.posting.charges, reader)
}

// A client can see whether their entry was replaced, so that mustn't tell either.
pub proof fn secrets_change_no_refusal(a: Step, b: Step, reader: ClientId) {
  require not a.olds.is_empty(), differ_in_secrets(a, b, reader)
  claim is_allowed(a.olds, a.parts) == is_allowed(b.olds, b.parts)
}
