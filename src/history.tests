// Draws histories of refilings among four clients, and compares whom each entry's notes may name
// with a plain model, which calls none of the server's code.
import json
import keys
import server/scenarios
import ./helpers { consultant, fake_keys }
import ./old_books { OldBooks, OldEntry, OldRefiling, client_names, with_old_books }

with scenarios
with Keys, keys.KeyChecks = fake_keys()

type Project = Int where 1 <= it <= 8
type Pick = Int where 0 <= it < 8  // Chooses among the current entries, from the latest.
type Kind = move | split | combination | merge | rate_change

// With no `to`, it stays within the first entry's client.
data Action { kind: Kind, first: Pick, second: Pick, to: Project? }
type Actions = List<Action> where it.size <= 6

fn client_of(project: Int) -> Int { (project + 1) / 2 }

fn sibling_of(project: Int) -> Int {
  if project % 2 == 1 { project + 1 } else { project - 1 }
}

// `sides` includes the entry's own client.
data Entry { id: Int, project: Int, minutes: Int, sides: Set<Int> }

// Each part has a project and minutes.
data Step { olds: List<Entry>, parts: List<(Int, Int)> }

fn Step.clients(self) -> List<Int> {
  @olds.map(entry => client_of(entry.project)) + @parts.map(part => client_of(part.0))
}

fn Step.sides(self) -> List<Int> { @clients() + @olds.flat_map(entry => entry.sides.keys()) }

data Model { current: List<Entry>, last_id: Int, merged: List<Int> = [] }

// Each project begins with one billed entry.
fn Model.new() -> Model {
  current = [1, 2, 3, 4, 5, 6, 7, 8].map(id => {
    Entry { id, project: id, minutes: 4096, sides: Set.of([client_of(id)]) }
  })

  Model { current, last_id: 8 }
}

// There are no steps if the action can't be done.
fn Model.plan(self, action: Action) -> List<Step> {
  latest = @current.reversed()
  first = latest[action.first % latest.size]
  neighbors = @current.filter(entry => entry.project == first.project)
  others = if action.to is none { neighbors } else { latest }
  second = others[action.second % others.size]
  to = Int(action.to else sibling_of(first.project))
  if @merged.has(to) { return [] }

  half = first.minutes / 2
  match action.kind {
    :move => one_by_one(
      @current.filter(entry => (entry == first or entry == second) and entry.project != to),
      to,
    )
    :split if half > 0 => [
      Step { olds: [first], parts: [(first.project, first.minutes - half), (to, half)] },
    ]
    :combination if first != second => [
      Step { olds: [first, second], parts: [(to, first.minutes + second.minutes)] },
    ]
    :merge if to != first.project => one_by_one(neighbors, to)
    :rate_change => one_by_one(neighbors, first.project)
    else => []
  }
}

fn one_by_one(entries: [Entry], to: Int) -> List<Step> {
  entries.map(entry => Step { olds: [entry], parts: [(to, entry.minutes)] })
}

fn Model.apply(edit self, action: Action, steps: [Step]) {
  is_crossing = Set.of(steps.flat_map(step => step.clients())).size > 1
  everyone = steps.flat_map(step => step.sides())
  for step in steps {
    @current.retain(entry => not step.olds.has(entry))
    sides = Set.of(if is_crossing { everyone } else { step.sides() })
    for (project, minutes) in step.parts {
      @last_id += 1
      @current.push(Entry { id: @last_id, project, minutes, sides })
    }
  }

  if action.kind == :merge { @merged.push(steps[0].olds[0].project) }
}

// ## What older builds saved

// The first release gave an entry the clients of its own step. Later builds gave it those of the
// whole request, unless that was a change of rate.
fn save_old(edit books: OldBooks, action: Action, steps: [Step], is_first_release: Bool) {
  clients = steps.map(step => {
    step.clients() + step.olds.flat_map(entry => copy books.entries[entry.id - 1].involved)
  })

  books.refilings.push(OldRefiling { kind: action.kind.name, reason: "", readers: [] })
  is_by_step = is_first_release or action.kind == :rate_change
  for at, step in steps {
    books.replacements.push(books.refilings.size)
    made_in = books.replacements.size
    involved = Set.of(if is_by_step { clients[at] } else { clients.flat_map(ids => copy ids) })
    for entry in step.olds { books.entries[entry.id - 1].replaced_in = made_in }
    for (project, minutes) in step.parts {
      books.entries.push(OldEntry { project, minutes, made_in, involved: involved.keys() })
    }
  }
}

// ## Comparing

fn Model.compare_notes(self) {
  for entry in @current {
    for at, name in client_names {
      is_other_side = entry.sides.has(at + 1) and client_of(entry.project) != at + 1
      notes = json.object().put("notes", "From {name}").finish()
      expect consultant().patch("/entries/{entry.id}", notes).status()
        == if is_other_side { 422 } else { 200 }
    }
  }
}

// The first release does `earliest`. If there's a `later`, the first build that showed reasons then
// opens the books and does that.
fn play(earliest: [Action], later: Actions?) {
  var model = Model()
  var books = OldBooks {
    is_screened: later is not none,
    entries: model.current.map(entry => OldEntry {
      project: entry.project,
      minutes: entry.minutes,
    }),
  }

  for at, action in earliest + (later else []) {
    steps = model.plan(action)
    if steps.is_empty() { continue }
    save_old(edit books, action, steps, at < earliest.size)
    model.apply(action, steps)
  }

  with_old_books(books, () => model.compare_notes())
}

test "an entry's other sides follow from its history, whichever build saved it" (
  earliest: Actions,
  later: Actions?,
) {
  set_time_limit(5m)
  play(earliest, later)
}
