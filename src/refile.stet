// The routes that refile work. Each reads its request as steps, which refilings.save carries out.
import json { Json }
import server/db { Tx }
import server/http { Created }
import server/verbs { Verbs }
import ./access { CategoryId, EntryId, ProjectId, Staff }
import ./fields { Notes }
import ./places
import ./refilings { Refiling, Step }
import ./replacing { Part }

pub fn add_routes(edit router: http.Router<Text>) { router.change("POST /moves", move_entries) }

data Moved is Json { id: EntryId, category_id: CategoryId? = none, notes: Notes? = none }
type MovedList = List<Moved> where not it.is_empty(), "can't be empty"
data Move is Json { entries: MovedList, project_id: ProjectId, reason: Notes = "" }

fn move_entries(staff: Staff, edit tx: Tx, request: Move) -> Created<Refiling> {
  olds = refilings.current_entries(staff, edit tx, request.entries.map(moved => moved.id))
  destination = places.destination(staff, edit tx, request.project_id)
  var steps = List<Step>()
  for at, moved in request.entries {
    work = olds[at].work
    place = destination.place_for(work.place, moved.category_id)
    part = Part { place, minutes: work.minutes, notes: moved.notes }
    steps.push(Step { olds: [olds[at]], parts: [part] })
  }

  Created(refilings.save(staff, edit tx, :move, request.reason, steps))
}
