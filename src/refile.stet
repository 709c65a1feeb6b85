// The routes that refile work. Each reads its request as steps, which refilings.submit carries out.
import error
import json { Json }
import server/db { Tx }
import server/verbs { Verbs }
import ./access { CategoryId, Editor, EntryId, ProjectId }
import ./books { Place }
import ./fields { Notes }
import ./places { Destination, fits }
import ./pricing { Minutes }
import ./refilings { Answer }
import ./replacing { Old, Part, Step }
import ./sources

pub fn add_routes(edit router: access.Router) {
  router.change("POST /moves", move_entries)
  router.change("POST /splits", split_entry)
  router.change("POST /combinations", combine_entries)
  router.change("POST /merges", merge_projects)
}

// The place is one that was read for this project during the request, and is right for the entry.
// It has the rate for the entry's day.
spec fn is_place_for(place: Place, entry: Old, project_id: ProjectId, chosen: CategoryId?) -> Bool {
  place.project_id == project_id
    and fits(place, entry.work.place, chosen)
    and any places.destination(_, _, _) returned destination {
      destination.offers(place, entry.work.worked_on)
    }
}

data Moved is Json { id: EntryId, category_id: CategoryId? = none, notes: Notes? = none }
type MovedList = List<Moved> where not it.is_empty(), "can't be empty"

data Move is Json {
  entries: MovedList,
  project_id: ProjectId,
  reason: Notes = "",
  preview: Bool = false,
}

fn move_entries(editor: Editor, edit tx: Tx, request: Move) -> Answer {
  claim before refilings.submit(_, _, _, _, _, is_preview) { is_preview == request.preview }
  claim before refilings.submit(_, _, _, _, steps, _) {
    steps.size == request.entries.size and any sources.current_entries(_, _, _) returned olds {
      olds.size == steps.size and every at, moved in request.entries {
        olds[at].id == moved.id
          and steps[at].olds == [olds[at]]
          and steps[at].parts is [part]
          and part.notes == moved.notes
          and not part.reprices
          and is_place_for(part.place, olds[at], request.project_id, moved.category_id)
      }
    }
  }

  olds = sources.current_entries(editor, edit tx, request.entries.map(moved => moved.id))
  destination = places.destination(editor, edit tx, request.project_id)
  var steps = List<Step>()
  for at, moved in request.entries {
    work = olds[at].work
    place = destination.place_for(work.place, moved.category_id, work.worked_on)
    part = Part { place, minutes: work.minutes, notes: moved.notes }
    steps.push(Step { olds: [olds[at]], parts: [part] })
  }

  refilings.submit(editor, edit tx, :move, request.reason, steps, request.preview)
}

// Notes are required here and in a combination, since the old ones don't describe the new entry.
// A part stays in the entry's project unless it names another.
data SplitPart is Json {
  minutes: Minutes,
  notes: Notes,
  project_id: ProjectId? = none,
  category_id: CategoryId? = none,
}

type SplitParts = List<SplitPart> where 2 <= it.size <= 1000, "must have 2 to 1000 parts"

data Split is Json {
  entry_id: EntryId,
  parts: SplitParts,
  reason: Notes = "",
  preview: Bool = false,
}

spec fn is_part_for(part: Part, asked: SplitPart, entry: Old) -> Bool {
  project_id = asked.project_id else entry.work.place.project_id
  part.minutes == asked.minutes
    and part.notes == asked.notes
    and not part.reprices
    and is_place_for(part.place, entry, project_id, asked.category_id)
}

fn split_entry(editor: Editor, edit tx: Tx, request: Split) -> Answer {
  claim before refilings.submit(_, _, _, _, _, is_preview) { is_preview == request.preview }
  claim before refilings.submit(_, _, _, _, steps, _) {
    steps is [step]
      and (any sources.current_entries(_, _, _) returned olds { step.olds == olds })
      and step.olds is [entry]
      and entry.id == request.entry_id
      and step.parts.size == request.parts.size
      and every at, asked in request.parts { is_part_for(step.parts[at], asked, entry) }
  }

  olds = sources.current_entries(editor, edit tx, [request.entry_id])
  (source, day) = (olds[0].work.place, olds[0].work.worked_on)
  var destinations = Map<ProjectId, Destination>(), parts = List<Part>()
  for at, part in request.parts {
    invariant parts.size == at

    // The parts so far are those that were asked for.
    invariant every done in 0..at { is_part_for(parts[done], request.parts[done], olds[0]) }
    invariant every id, known in destinations {
      known.project_id == id and any places.destination(_, _, _) returned read {
        read.places == known.places and read.schedule == known.schedule
      }
    }

    project_id = part.project_id else source.project_id
    destination = destinations.get_or_insert_by(project_id, () => {
      places.destination(editor, edit tx, project_id)
    })

    place = destination.place_for(source, part.category_id, day)
    parts.push(Part { place, minutes: part.minutes, notes: part.notes })
  }

  refilings.submit(editor, edit tx, :split, request.reason, [Step { olds, parts }], request.preview)
}

type CombinedIds = List<EntryId> where it.size >= 2, "must have at least 2 entries"

data Combination is Json {
  entry_ids: CombinedIds,
  project_id: ProjectId,
  category_id: CategoryId? = none,
  notes: Notes,
  reason: Notes = "",
  preview: Bool = false,
}

fn combine_entries(editor: Editor, edit tx: Tx, request: Combination) -> Answer {
  claim before refilings.submit(_, _, _, _, _, is_preview) { is_preview == request.preview }
  claim before refilings.submit(_, _, _, _, steps, _) {
    steps is [step]
      and (any sources.current_entries(_, _, _) returned olds { step.olds == olds })
      and step.olds.map(entry => entry.id) == request.entry_ids
      and step.parts is [part]
      and part.notes == request.notes
      and not part.reprices
      and is_place_for(part.place, step.olds[0], request.project_id, request.category_id)
      and every entry in step.olds { fits(part.place, entry.work.place, request.category_id) }
  }

  olds = sources.current_entries(editor, edit tx, request.entry_ids)
  destination = places.destination(editor, edit tx, request.project_id)
  day = olds[0].work.worked_on  // Saving refuses entries of several days.
  mapped = olds.map(entry => destination.place_for(entry.work.place, request.category_id, day))
  if mapped.any(place => place != mapped[0]) {
    fail error.new(422, "choose one category for the entries", code: "unmapped_category")
  }

  minutes = Minutes.of(olds.sum(entry => Int(entry.work.minutes)))
    else fail error.new(422, "that's too many minutes for one entry", code: "too_long")
  parts = [Part { place: mapped[0], minutes, notes: request.notes }]
  refilings.submit(
    editor,
    edit tx,
    :combination,
    request.reason,
    [Step { olds, parts }],
    request.preview,
  )
}

data Mapping is Json { from_id: CategoryId, to_id: CategoryId }

data Merge is Json {
  project_id: ProjectId,
  into_project_id: ProjectId,
  category_map: List<Mapping> = [],
  reason: Notes = "",
  preview: Bool = false,
}

spec fn mapped_to(mappings: [Mapping], id: CategoryId) -> CategoryId? {
  mappings.first_where(mapping => mapping.from_id == id)?.to_id
}

fn chosen_categories(
  mappings: [Mapping],
  source: Destination,
  destination: Destination,
) -> Map<CategoryId, CategoryId> {
  claim if succeeds {
    every id: CategoryId { result.get(id) == mapped_to(mappings, id) }
  }

  var chosen = Map<CategoryId, CategoryId>()
  for mapping in mappings {
    Mapping { from_id, to_id } = mapping
    source.check_category(from_id)
    error.check(not chosen.has(from_id), "a category is mapped twice", code: "repeated_category")
    destination.check_category(to_id)
    chosen[from_id] = to_id
  }

  chosen
}

// Moves all of a project's work to another, and closes it.
fn merge_projects(editor: Editor, edit tx: Tx, request: Merge) -> Answer {
  claim before refilings.submit(_, _, _, _, _, is_preview) { is_preview == request.preview }
  claim before refilings.submit(_, _, _, _, steps, _) {
    any sources.project_entries(_, _, from_id) returned olds {
      from_id == request.project_id and steps.size == olds.size and every at, entry in olds {
        chosen = mapped_to(request.category_map, entry.work.place.category_id)
        steps[at].olds == [entry]
          and steps[at].parts is [part]
          and part.notes is none
          and not part.reprices
          and is_place_for(part.place, entry, request.into_project_id, chosen)
      }
    }
  }

  (project_id, into_id) = (request.project_id, request.into_project_id)
  error.check(project_id != into_id, "a project can't be merged into itself", code: "same_project")
  source = places.destination(editor, edit tx, project_id)
  destination = places.destination(editor, edit tx, into_id)

  chosen = chosen_categories(request.category_map, source, destination)
  steps = sources.project_entries(editor, edit tx, project_id).map(entry => {
    work = entry.work
    place = destination.place_for(work.place, chosen.get(work.place.category_id), work.worked_on)
    Step { olds: [entry], parts: [Part { place, minutes: work.minutes, notes: none }] }
  })

  tx.must_change(
    "update {access.projects(editor)} set merged_into_id = {into_id} where id = {project_id}"
  )
  refilings.submit(editor, edit tx, :merge, request.reason, steps, request.preview)
}
