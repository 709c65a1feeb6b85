// The routes that refile work. Each reads its request as steps, which refilings.save carries out.
import error
import json { Json }
import server/db { Tx }
import server/http { Created }
import server/verbs { Verbs }
import ./access { CategoryId, Editor, EntryId, ProjectId }
import ./fields { Notes }
import ./places { Destination }
import ./pricing { Minutes }
import ./refilings { Refiling }
import ./replacing { Part, Step }
import ./sources

pub fn add_routes(edit router: http.Router<Text>) {
  router.change("POST /moves", move_entries)
  router.change("POST /splits", split_entry)
  router.change("POST /combinations", combine_entries)
  router.change("POST /merges", merge_projects)
}

data Moved is Json { id: EntryId, category_id: CategoryId? = none, notes: Notes? = none }
type MovedList = List<Moved> where not it.is_empty(), "can't be empty"
data Move is Json { entries: MovedList, project_id: ProjectId, reason: Notes = "" }

fn move_entries(editor: Editor, edit tx: Tx, request: Move) -> Created<Refiling> {
  olds = sources.current_entries(editor, edit tx, request.entries.map(moved => moved.id))
  destination = places.destination(editor, edit tx, request.project_id)
  var steps = List<Step>()
  for at, moved in request.entries {
    work = olds[at].work
    place = destination.place_for(work.place, moved.category_id)
    part = Part { place, minutes: work.minutes, notes: moved.notes }
    steps.push(Step { olds: [olds[at]], parts: [part] })
  }

  Created(refilings.save(editor, edit tx, :move, request.reason, steps))
}

// Notes are required here and in a combination, since the old ones don't describe the new entry.
// A part stays in the entry's project unless it names another.
data SplitPart is Json {
  minutes: Minutes,
  notes: Notes,
  project_id: ProjectId? = none,
  category_id: CategoryId? = none,
}

type SplitParts = List<SplitPart> where 2 <= it.size <= 1000, "must have 2 to 1000 parts"
data Split is Json { entry_id: EntryId, parts: SplitParts, reason: Notes = "" }

fn split_entry(editor: Editor, edit tx: Tx, request: Split) -> Created<Refiling> {
  olds = sources.current_entries(editor, edit tx, [request.entry_id])
  source = olds[0].work.place
  var destinations = Map<ProjectId, Destination>(), parts = List<Part>()
  for part in request.parts {
    project_id = part.project_id else source.project_id
    destination = destinations.get_or_insert_by(project_id, () => {
      places.destination(editor, edit tx, project_id)
    })

    place = destination.place_for(source, part.category_id)
    parts.push(Part { place, minutes: part.minutes, notes: part.notes })
  }

  Created(refilings.save(editor, edit tx, :split, request.reason, [Step { olds, parts }]))
}

type CombinedIds = List<EntryId> where it.size >= 2, "must have at least 2 entries"

data Combination is Json {
  entry_ids: CombinedIds,
  project_id: ProjectId,
  category_id: CategoryId? = none,
  notes: Notes,
  reason: Notes = "",
}

fn combine_entries(editor: Editor, edit tx: Tx, request: Combination) -> Created<Refiling> {
  olds = sources.current_entries(editor, edit tx, request.entry_ids)
  destination = places.destination(editor, edit tx, request.project_id)
  mapped = olds.map(entry => destination.place_for(entry.work.place, request.category_id))
  if mapped.any(place => place.category_id != mapped[0].category_id) {
    fail error.new(422, "choose one category for the entries", code: "unmapped_category")
  }

  minutes = Minutes.of(olds.sum(entry => Int(entry.work.minutes)))
    else fail error.new(422, "that's too many minutes for one entry", code: "too_long")
  parts = [Part { place: mapped[0], minutes, notes: request.notes }]
  Created(refilings.save(editor, edit tx, :combination, request.reason, [Step { olds, parts }]))
}

data Mapping is Json { from_id: CategoryId, to_id: CategoryId }

data Merge is Json {
  project_id: ProjectId,
  into_project_id: ProjectId,
  category_map: List<Mapping> = [],
  reason: Notes = "",
}

// Moves all of a project's work to another, and closes it.
fn merge_projects(editor: Editor, edit tx: Tx, request: Merge) -> Created<Refiling> {
  (project_id, into_id) = (request.project_id, request.into_project_id)
  error.check(project_id != into_id, "a project can't be merged into itself", code: "same_project")
  source = places.destination(editor, edit tx, project_id)
  destination = places.destination(editor, edit tx, into_id)

  var chosen = Map<CategoryId, CategoryId>()
  for mapping in request.category_map {
    source_id = source.place(mapping.from_id).category_id
    error.check(not chosen.has(source_id), "a category is mapped twice", code: "repeated_category")
    chosen[source_id] = destination.place(mapping.to_id).category_id
  }

  steps = sources.project_entries(editor, edit tx, project_id).map(entry => {
    work = entry.work
    place = destination.place_for(work.place, chosen.get(work.place.category_id))
    Step { olds: [entry], parts: [Part { place, minutes: work.minutes, notes: none }] }
  })

  tx.must_change(
    "update {access.projects(editor)} set merged_into_id = {into_id} where id = {project_id}"
  )
  Created(refilings.save(editor, edit tx, :merge, request.reason, steps))
}
