// Who is on the other side of a move. The check on new notes and the choice of who reads a reason
// both go by this.
//
// A *crossing* is a refiling whose old and new entries aren't all one client's. The *sides* of some
// steps are the clients of their old and new entries, together with the old entries' own sides.
// They're saved as `side_ids`, in two places:
// - An entry that a crossing made has the sides of all of its steps. One that any other refiling
//   made has those of its own step, and one that was recorded has none. So an entry has more than
//   one side exactly if a crossing led to it. New notes on it can't name a side but its own client.
//   The column still has its first name, involved_client_ids.
// - A crossing has the same sides as its new entries, and any other refiling has none. Clients who
//   are among one crossing's sides are each other's *other side* from then on. A reason that has
//   one's name or notes is kept from the other.
import sql { Row }
import ./access { ClientId }
import ./replacing { Step }

// ## The sides of a request

spec fn has_work_of(step: Step, id: ClientId) -> Bool {
  (any part in step.parts { part.place.client_id == id })
    or any entry in step.olds { entry.work.place.client_id == id }
}

pub spec fn has_side(step: Step, id: ClientId) -> Bool {
  (any part in step.parts { part.place.client_id == id })
    or any entry in step.olds { entry.work.place.client_id == id or entry.side_ids.has(id) }
}

pub fn is_crossing(steps: [Step]) -> Bool {
  claim result == any a: ClientId, b: ClientId {
    a != b
      and (any step in steps { has_work_of(step, a) })
      and any step in steps { has_work_of(step, b) }
  }

  owners = steps.flat_map(owners_in)
  owners.any(id => id != owners[0])
}

pub fn of_steps(steps: [Step]) -> List<ClientId> {
  claim every id: ClientId {
    result.has(id) == any step in steps { has_side(step, id) }
  }

  Set.of(steps.flat_map(sides_in)).keys()
}

// What a refiling saves. `of_entries` has the sides of each step's new entries.
pub data Saved { is_crossing: Bool, of_refiling: List<ClientId>, of_entries: List<List<ClientId>> }

pub fn to_save(steps: [Step]) -> Saved {
  claim result.is_crossing == is_crossing(steps) and result.of_entries.size == steps.size
  claim every at, ids in result.of_entries {
    if not is_crossing(steps) {
      every id: ClientId { ids.has(id) == has_side(steps[at], id) }
    } else {
      ids == of_steps(steps)
    }
  }

  if is_crossing(steps) {
    all = of_steps(steps)
    Saved { is_crossing: true, of_refiling: all, of_entries: List.filled(steps.size, all) }
  } else {
    // Within one client, one entry's other sides don't become another's.
    of_entries = List.filled_by(steps.size, at => of_steps(steps[at..at + 1]))
    Saved { is_crossing: false, of_refiling: [], of_entries }
  }
}

fn sides_in(step: Step) -> List<ClientId> {
  claim every id: ClientId { result.has(id) == has_side(step, id) }

  owners_in(step) + step.olds.flat_map(entry => copy entry.side_ids)
}

fn owners_in(step: Step) -> List<ClientId> {
  claim every id: ClientId { result.has(id) == has_work_of(step, id) }

  step.parts.map(part => part.place.client_id) + step.olds.map(entry => entry.work.place.client_id)
}

// ## The other sides of a client

// A crossing that has been saved.
pub data Crossing is Row { side_ids: List<ClientId> }

pub spec fn share_crossing(crossings: [Crossing], a: ClientId, b: ClientId) -> Bool {
  any crossing in crossings { crossing.side_ids.has(a) and crossing.side_ids.has(b) }
}

pub fn are_other_sides(crossings: [Crossing], a: ClientId, b: ClientId) -> Bool {
  a != b and crossings.any(crossing => crossing.side_ids.has(a) and crossing.side_ids.has(b))
}
