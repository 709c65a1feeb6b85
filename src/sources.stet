// Reads the entries that a refiling is to replace, each with the line that it was charged on.
import error
import sql { Row }
import server/db { Tx }
import ./access { CategoryId, Editor, EntryId, ProjectId }
import ./books { Entry }
import ./entries
import ./replacing { Charged, Old }
import ./schedules { Span }

// Returns these entries in the order given. Each has to be open or billed.
pub fn current_entries(editor: Editor, edit tx: Tx, ids: [EntryId]) -> List<Old> {
  claim if succeeds {
    result.size == ids.size and every at, id in ids { result[at].id == id }
  }

  // No entry is replaced twice, which would double its minutes and its credit.
  claim if succeeds { ids.all_distinct(id => id) }
  claim if succeeds {
    any Tx.all<Entry>(_, _) returned found {
      any Tx.all<ChargedLine>(_, _) returned lines {
        every source in result {
          any entry in found { is_current(entry) and is_read_as(source, entry, lines) }
        }
      }
    }
  }

  error.check(Set.of(ids).size == ids.size, "an entry is listed twice", code: "repeated_entry")
  rows = entries.rows(editor.viewer())
  found = tx.all<Entry>("select * from {rows} where id = any({ids})")
  with_charges(editor, edit tx, in_order(ids, found))
}

// Returns all of a project's open and billed entries.
pub fn project_entries(editor: Editor, edit tx: Tx, project_id: ProjectId) -> List<Old> {
  claim if succeeds {
    any Tx.all<Entry>(_, _) returned found {
      any Tx.all<ChargedLine>(_, _) returned lines {
        result.size == found.size
          and every at, source in result { is_read_as(source, found[at], lines) }
      }
    }
  }

  found = tx.all<Entry>("""
    select * from {entries.rows(editor.viewer())}
    where project_id = {project_id} and status in ('open', 'billed') order by worked_on, id
    """)
  with_charges(editor, edit tx, found)
}

// Returns a category's open and billed entries on those days. The project's id finds them by index.
pub fn category_entries(
  editor: Editor,
  edit tx: Tx,
  project_id: ProjectId,
  category_id: CategoryId,
  days: Span,
) -> List<Old> {
  claim if succeeds {
    any Tx.all<Entry>(_, _) returned found {
      any Tx.all<ChargedLine>(_, _) returned lines {
        result.size == found.size
          and every at, source in result { is_read_as(source, found[at], lines) }
      }
    }
  }

  var rows = entries.rows(editor.viewer()).where(
    "project_id = {project_id} and category_id = {category_id} and status in ('open', 'billed')"
  )
  if days.since is some(day) { rows = rows.where("worked_on >= {day}") }
  if days.until is some(day) { rows = rows.where("worked_on < {day}") }
  with_charges(editor, edit tx, tx.all<Entry>("select * from {rows} order by worked_on, id"))
}

spec fn is_current(entry: Entry) -> Bool { entry.status is :open | :billed }

fn in_order(ids: [EntryId], found: [Entry]) -> List<Entry> {
  claim if succeeds {
    result.size == ids.size and every at, entry in result {
      entry.id == ids[at] and found.has(entry) and is_current(entry)
    }
  }

  claim if fails {
    (any id in ids {
      every entry in found { entry.id != id }
    }) or any entry in found { not is_current(entry) }
  }

  by_id = Map.of(found, entry => (entry.id, copy entry))
  var listed = List<Entry>()
  for id in ids {
    entry = by_id.get(id) else fail error.not_found("there's no entry {id.value}")
    if entry.status is :replaced | :withdrawn {
      fail error.conflict("entry {id.value} is {entry.status}", code: "not_current")
    }

    listed.push(entry)
  }

  listed
}

// The database gives an open entry no line, and a billed one just the line that charged it.
data ChargedLine is Row { entry_id: EntryId, charged: Charged }

// An entry is given a line of its own, and is taken for open only if it has none.
spec fn is_read_as(source: Old, entry: Entry, lines: [ChargedLine]) -> Bool {
  source.id == entry.id
    and source.work == entry.work
    and source.side_ids == entry.side_ids
    and if source.charged is some(charged) {
      any line in lines { line.entry_id == entry.id and line.charged == charged }
    } else {
      every line in lines { line.entry_id != entry.id }
    }
}

fn with_charges(editor: Editor, edit tx: Tx, found: [Entry]) -> List<Old> {
  claim if succeeds { result.size == found.size }
  claim if succeeds {
    any Tx.all<ChargedLine>(_, _) returned lines {
      every at, source in result { is_read_as(source, found[at], lines) }
    }
  }

  ids = found.map(entry => entry.id)
  lines = tx.all<ChargedLine>("select * from {access.lines(editor)} where entry_id = any({ids})")
  charges = Map.of(lines, line => (line.entry_id, copy line.charged))
  found.map(entry => Old {
    id: entry.id,
    work: entry.work,
    charged: charges.get(entry.id),
    side_ids: entry.side_ids,
  })
}
