// Draws histories of refilings among four clients, and compares whom each entry's notes may name,
// and who reads each reason, with a plain model. The model calls none of the server's code.
import json
import keys
import server/scenarios { TestClient }
import ./helpers {
  Job, add_contact, combination_json, consultant, explained, fake_keys, merge_json, move_json,
  rate_json, refile,
}
import ./old_books { OldBooks, OldEntry, OldRefiling, client_names, with_old_books }

with scenarios
with Keys, keys.KeyChecks = fake_keys()

type Client = Int where 1 <= it <= 4
type Project = Int where 1 <= it <= 8
type Pick = Int where 0 <= it < 8  // Chooses among the current entries, from the latest.
type Kind = move | split | combination | merge | rate_change

// With no `to`, it stays within the first entry's client. Its reason has the `named` client's name.
data Action { kind: Kind, first: Pick, second: Pick, to: Project?, named: Client }
type Actions = List<Action> where it.size <= 6

fn client_of(project: Int) -> Int { (project + 1) / 2 }

fn sibling_of(project: Int) -> Int {
  if project % 2 == 1 { project + 1 } else { project - 1 }
}

// `sides` includes the entry's own client. `past` has the position of each refiling that led to it.
data Entry { id: Int, project: Int, minutes: Int, sides: Set<Int>, past: Set<Int> = Set() }

// Each part has a project and minutes.
data Step { olds: List<Entry>, parts: List<(Int, Int)> }

fn Step.clients(self) -> List<Int> {
  @olds.map(entry => client_of(entry.project)) + @parts.map(part => client_of(part.0))
}

fn Step.sides(self) -> List<Int> { @clients() + @olds.flat_map(entry => entry.sides.keys()) }
fn Step.past(self) -> List<Int> { @olds.flat_map(entry => entry.past.keys()) }

// `corrected` has the client of each correction. Only a crossing has `sides`.
data Refiling { reason: Text, named: Int, corrected: List<Int>, sides: List<Int>, past: List<Int> }

data Model {
  current: List<Entry>,
  last_id: Int,
  merged: List<Int> = [],
  refilings: List<Refiling> = [],
}

// Each project begins with one billed entry.
fn Model.new() -> Model {
  current = [1, 2, 3, 4, 5, 6, 7, 8].map(id => {
    Entry { id, project: id, minutes: 4096, sides: Set.of([client_of(id)]) }
  })

  Model { current, last_id: 8 }
}

// There are no steps if the action can't be done.
fn Model.plan(self, action: Action) -> List<Step> {
  latest = @current.reversed()
  first = latest[action.first % latest.size]
  neighbors = @current.filter(entry => entry.project == first.project)
  others = if action.to is none { neighbors } else { latest }
  second = others[action.second % others.size]
  to = Int(action.to else sibling_of(first.project))
  if @merged.has(to) { return [] }

  half = first.minutes / 2
  match action.kind {
    :move => one_by_one(
      @current.filter(entry => (entry == first or entry == second) and entry.project != to),
      to,
    )
    :split if half > 0 => [
      Step { olds: [first], parts: [(first.project, first.minutes - half), (to, half)] },
    ]
    :combination if first != second => [
      Step { olds: [first, second], parts: [(to, first.minutes + second.minutes)] },
    ]
    :merge if to != first.project => one_by_one(neighbors, to)
    :rate_change => one_by_one(neighbors, first.project)
    else => []
  }
}

fn one_by_one(entries: [Entry], to: Int) -> List<Step> {
  entries.map(entry => Step { olds: [entry], parts: [(to, entry.minutes)] })
}

fn Model.reason_for(self, action: Action) -> Text {
  "Reason {@refilings.size}, as for {client_names[action.named - 1]}"
}

fn Model.apply(edit self, action: Action, steps: [Step]) {
  corrected = steps.flat_map(step => step.clients())
  is_crossing = Set.of(corrected).size > 1
  everyone = steps.flat_map(step => step.sides())
  for step in steps {
    @current.retain(entry => not step.olds.has(entry))
    sides = Set.of(if is_crossing { everyone } else { step.sides() })
    past = Set.of(step.past() + [@refilings.size])
    for (project, minutes) in step.parts {
      @last_id += 1
      @current.push(Entry { id: @last_id, project, minutes, sides, past })
    }
  }

  if action.kind == :merge { @merged.push(steps[0].olds[0].project) }
  @refilings.push(Refiling {
    reason: @reason_for(action),
    named: action.named,
    corrected,
    sides: if is_crossing { everyone } else { [] },
    past: steps.flat_map(step => step.past()),
  })
}

fn Refiling.is_crossing(self) -> Bool { not @sides.is_empty() }

fn Model.is_for_staff(self, at: Int) -> Bool {
  @refilings[at].is_crossing()
    or @refilings[at].past.any(earlier => @refilings[earlier].is_crossing())
    or @refilings.any(later => later.is_crossing() and later.past.has(at))
}

// A reason is searched for the other sides that there were when it was first screened. One that an
// older build hid stays so.
fn Model.is_read_by(self, client: Int, at: Int, books: OldBooks) -> Bool {
  was_screened = books.release == :shown_reasons
  if was_screened and books.refilings.get(at) is some(saved) and not saved.readers.has(client) {
    return false
  }

  known = if was_screened { at } else { max(at, books.refilings.size) }
  named = @refilings[at].named
  is_other_side = named != client
    and @refilings[..known].any(each => each.sides.has(client) and each.sides.has(named))
  not is_other_side and not @is_for_staff(at)
}

// ## What the server is asked

fn job_of(project: Int) -> Job {
  Job { client: client_of(project), project, advice: project, travel: project }
}

fn Model.request(self, kind: Kind, steps: [Step]) -> (Text, Text) {
  ids = steps.flat_map(step => step.olds.map(entry => entry.id))
  (source, to) = (steps[0].olds[0].project, steps[0].parts[0].0)
  match kind {
    :move => ("/moves", move_json(ids, to))
    :split => {
      parts = steps[0].parts.map(((project, minutes)) => {
        json.object().put("project_id", project).put("minutes", minutes).put("notes", "").finish()
      })

      ("/splits", "\{\"entry_id\":{ids[0]},\"parts\":[{parts.join(",")}]}")
    }
    :combination => ("/combinations", combination_json(ids, job_of(to), ""))
    :merge => ("/merges", merge_json(source, to))
    :rate_change => ("/rate-changes", rate_json(job_of(source), 100 + @refilings.size))
  }
}

// ## What older builds saved

// The first release gave an entry the clients of its own step. Later builds gave it those of the
// whole request, unless that was a change of rate.
fn save_old(
  edit books: OldBooks,
  action: Action,
  reason: Str,
  steps: [Step],
  is_first_release: Bool,
) {
  clients = steps.map(step => {
    step.clients() + step.olds.flat_map(entry => copy books.entries[entry.id - 1].side_ids)
  })

  is_by_step = is_first_release or action.kind == :rate_change
  for at, step in steps {
    books.replacements.push(books.refilings.size + 1)
    made_in = books.replacements.size
    side_ids = Set.of(if is_by_step { clients[at] } else { clients.flat_map(ids => copy ids) })
    for entry in step.olds { books.entries[entry.id - 1].replaced_in = made_in }
    for (project, minutes) in step.parts {
      books.entries.push(OldEntry { project, minutes, made_in, side_ids: side_ids.keys() })
    }
  }

  readers = steps.flat_map(step => step.clients()).filter(client => {
    client == action.named
      or not books.entries.any(
        entry => entry.side_ids.has(client) and entry.side_ids.has(action.named)
      )
  })

  books.refilings.push(OldRefiling { kind: action.kind.name, reason, readers })
}

// ## Comparing

fn Model.compare_notes(self) {
  for entry in @current {
    for at, name in client_names {
      is_other_side = entry.sides.has(at + 1) and client_of(entry.project) != at + 1
      notes = json.object().put("notes", "From {name}").finish()
      expect consultant().patch("/entries/{entry.id}", notes).status()
        == if is_other_side { 422 } else { 200 }
    }
  }
}

fn Model.compare_reasons(self, client: Int, contact: TestClient, books: OldBooks) {
  var typed = List<Text?>(), shown = List<Text?>()
  for at, refiling in @refilings {
    for _ in refiling.corrected.filter(each => each == client) {
      typed.push(refiling.reason)
      shown.push(if @is_read_by(client, at, books) { refiling.reason } else { none })
    }
  }

  expect explained(contact, client).map(((_, reason)) => copy reason) == shown
  expect explained(consultant(), client).map(((_, reason)) => copy reason) == typed
}

// The first release does `earliest`. If there's a `later`, the release that showed reasons then
// opens the books and does that. The server does `latest`.
fn play(earliest: [Action], later: Actions?, latest: [Action]) {
  var model = Model()
  var books = OldBooks {
    release: if later is none { :first } else { :shown_reasons },
    entries: model.current.map(entry => OldEntry {
      project: entry.project,
      minutes: entry.minutes,
    }),
  }

  for at, action in earliest + (later else []) {
    steps = model.plan(action)
    if steps.is_empty() { continue }
    save_old(edit books, action, model.reason_for(action), steps, at < earliest.size)
    model.apply(action, steps)
  }

  with_old_books(books, () => {
    for action in latest {
      steps = model.plan(action)
      if steps.is_empty() { continue }
      (path, request) = model.request(action.kind, steps)
      _ = refile(path, request, model.reason_for(action))
      model.apply(action, steps)
    }

    model.compare_notes()
    for at, name in client_names {
      model.compare_reasons(at + 1, add_contact(name, at + 1), books)
    }
  })
}

test "only a crossing makes another side, and it hides each reason before and after it" (
  first: Actions,
  then: Actions,
) {
  set_time_limit(5m)
  play([], none, first + then)
}

test "other sides and readers follow from the history, whichever build saved it" (
  earliest: Actions,
  later: Actions?,
  latest: Actions,
) {
  set_time_limit(5m)
  play(earliest, later, latest)
}

test "a crossing hides reasons through any number of steps, of every kind" {
  within = [Kind.split, :combination, :rate_change, :move].map(kind => {
    Action { kind, first: 0, second: 0, to: none, named: 2 }
  })

  actions = within + [Action { ..within[3], to: 1, second: 0 }] + within
  (saved, is_screened) = (each(0, 4, 5, 9), each(false, true))
  play(actions[..saved], if is_screened { some([]) } else { none }, actions[saved..])
}
