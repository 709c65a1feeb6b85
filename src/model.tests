// Runs generated actions on the server and on a plain model of the books, and compares what each
// client is shown after every one. The model calls none of the server's code.
import json
import keys
import server/scenarios { Reply, TestClient }
import ./helpers {
  Job, add_client, add_contact, add_entry, add_job, consultant, entry_json, fake_keys, merge_json,
  move_json, with_server,
}

with scenarios
with Keys, keys.KeyChecks = fake_keys()

table Project | client: Int | increment: Int | rounding: Str {
  audit       | 1           | 15             | "up"
  tax         | 1           | 10             | "down"
  launch      | 2           | 6              | "nearest"
}

fn Project.id(self) -> Int { Int(self) + 1 }

type Pick = Int where 0 <= it < 12  // Chooses among the current entries.
type Worked = Int where 1 <= it <= 200
type Rate = Int where 0 <= it <= 30_000

type Action =
  | record(Project, Worked)
  | invoice(Project)
  | set_rate(Project, Rate)
  | move(Pick, Project)
  | split(Pick, Worked, Project)
  | combine(Pick, Pick, Project)
  | merge(Project, Project)

type Actions = List<Action> where it.size <= 14

data Filed { id: Int, project: Project, minutes: Int, rate: Int, notes: Text, is_billed: Bool }

fn Filed.cents(self) -> Int {
  step = @project.increment
  over = @minutes % step
  goes_up = over > 0 and (@project == :audit or (@project == :launch and 2 * over >= step))
  sixtieths = (@minutes - over + if goes_up { step } else { 0 }) * @rate
  sixtieths / 60 + if sixtieths % 60 >= 30 { 1 } else { 0 }
}

data Model {
  entries: List<Filed> = [],
  last_id: Int = 0,
  rates: [Int; 3] = [12_000, 7777, 9050],
  merged: List<Project> = [],
  invoices: List<Text> = [],           // Each as it was first sent.
  corrections: List<(Int, Int)> = [],  // Each one's client and amount.
}

fn Model.pick(self, pick: Pick) -> Filed { @entries[pick % @entries.size] }

fn Model.add(edit self, filed: Filed) {
  @last_id += 1
  @entries.push(Filed { ..filed, id: @last_id })
}

fn Model.replace(edit self, olds: [Filed], parts: [(Project, Int, Text)]) {
  for gone in olds {
    @entries.retain(filed => filed.id != gone.id)
    if gone.is_billed { @corrections.push((gone.project.client, -gone.cents())) }
  }

  for (project, minutes, notes) in parts {
    stays = olds.all(gone => gone.project == project and gone.rate == olds[0].rate)
    rate = if stays { olds[0].rate } else { @rates[Int(project)] }
    filed = Filed { id: 0, project, minutes, rate, notes, is_billed: olds[0].is_billed }
    @add(filed)
    if filed.is_billed { @corrections.push((project.client, filed.cents())) }
  }
}

fn Model.move(edit self, filed: Filed, to: Project) {
  notes = if filed.project.client == to.client { filed.notes } else { "" }
  @replace([filed], [(to, filed.minutes, notes)])
}

// Expects the server to accept a request exactly if the model allows it.
fn is_done(path: Str, request: Str, is_allowed: Bool) -> Bool {
  status = consultant().post(path, request).status()
  expect if is_allowed { status == 201 } else { status is 400 | 409 | 422 }
  is_allowed
}

fn Model.act(edit self, jobs: [Job], action: Action) {
  match action {
    :record(project, minutes) => {
      notes = "Note {@last_id}"
      request = entry_json(jobs[Int(project)], minutes, notes)
      if is_done("/entries", request, not @merged.has(project)) {
        @add(Filed { id: 0, project, minutes, rate: @rates[Int(project)], notes, is_billed: false })
      }
    }
    :invoice(project) => {
      due = @entries.filter(filed => filed.project.client == project.client and not filed.is_billed)
      if is_done("/invoices", "\{\"client_id\":{project.client}}", not due.is_empty()) {
        invoice = consultant().get("/invoices/{@invoices.size + 1}")
        expect invoice.int_at("total_cents") == due.sum(filed => filed.cents())
        @invoices.push(invoice.body)
        for edit filed in @entries {
          if filed.project.client == project.client { filed.is_billed = true }
        }
      }
    }
    :set_rate(project, rate) => {
      _ = consultant().patch("/categories/{jobs[Int(project)].advice}", "\{\"rate_cents\":{rate}}")
      @rates[Int(project)] = rate
    }
    :move(pick, to) => {
      filed = @pick(pick)
      is_allowed = to != filed.project and not @merged.has(to)
      if is_done("/moves", move_json([filed.id], to.id()), is_allowed) { @move(filed, to) }
    }
    :split(pick, minutes, to) => {
      filed = @pick(pick)
      rest = filed.minutes - minutes
      request = "\{\"entry_id\":{filed.id},\"parts\":[\{\"minutes\":{rest},\"notes\":\"Rest\"},"
        + "\{\"minutes\":{minutes},\"notes\":\"Part\",\"project_id\":{to.id()}}]}"
      if is_done("/splits", request, rest > 0 and not @merged.has(to)) {
        @replace([filed], [(filed.project, rest, "Rest"), (to, minutes, "Part")])
      }
    }
    :combine(one, other, to) => {
      (a, b) = (@pick(one), @pick(other))
      request = json.object().put("entry_ids", [a.id, b.id]).put("project_id", to.id())
      is_allowed = a.id != b.id and a.is_billed == b.is_billed and not @merged.has(to)
      if is_done("/combinations", request.put("notes", "Both").finish(), is_allowed) {
        @replace([a, b], [(to, a.minutes + b.minutes, "Both")])
      }
    }
    :merge(source, to) => {
      is_allowed = source != to and not @merged.has(source) and not @merged.has(to)
      if is_done("/merges", merge_json(source.id(), to.id()), is_allowed) {
        for filed in @entries.filter(filed => filed.project == source) { @move(filed, to) }
        @merged.push(source)
      }
    }
  }
}

fn Model.compare(self, client: Int, statement: Reply) {
  own = @entries.filter(filed => filed.project.client == client).reversed()
  expect statement.int_at("entries.items.size") == own.size
  for at, filed in own {
    item = "entries.items.{at}"
    expect statement.int_at("{item}.id") == filed.id
    expect statement.int_at("{item}.project_id") == filed.project.id()
    expect statement.int_at("{item}.minutes") == filed.minutes
    expect statement.int_at("{item}.amount_cents") == filed.cents()
    expect statement.text_at("{item}.notes") == filed.notes
    expect statement.text_at("{item}.status") == if filed.is_billed { "billed" } else { "open" }
  }

  shown = List.filled_by(statement.int_at("corrections.items.size"), at => {
    (client, statement.int_at("corrections.items.{at}.amount_cents"))
  })

  expect shown.reversed() == @corrections.filter(correction => correction.0 == client)

  // Whatever has happened, a client has been billed for just the billed work that's now theirs.
  owed = own.filter(filed => filed.is_billed).sum(filed => filed.cents())
  expect statement.int_at("totals.billed_cents") == owed
}

fn play(actions: [Action]) {
  with_server(() => {
    contacts = [add_contact("ann", add_client("Acme")), add_contact("bo", add_client("Bolt"))]
    var model = Model {}
    jobs = Project.all.map(project => {
      rate = model.rates[Int(project)]
      add_job(project.client, project.name, rate, project.increment, project.rounding)
    })

    // Each run begins with some billed work and some open.
    for action in [
      Action.record(:audit, 50),
      :record(:tax, 125),
      :invoice(:audit),
      :record(:launch, 33),
      :record(:audit, 7),
    ] {
      model.act(jobs, action)
    }

    for action in actions {
      model.act(jobs, action)
      for at, contact in contacts { model.compare(at + 1, contact.get("/statement")) }
    }

    for at, issued in model.invoices {
      expect consultant().get("/invoices/{at + 1}").body == issued
    }
  })
}

test "the server agrees with a plain model" (actions: Actions) {
  set_time_limit(5m)
  play(actions)
}

test "the server agrees with the model through each kind of action" {
  play([
    :set_rate(:audit, 20_001),
    :split(0, 20, :launch),
    :move(0, :launch),
    :combine(2, 3, :tax),
    :record(:tax, 9),
    :invoice(:launch),
    :move(0, :tax),
    :merge(:launch, :audit),
    :invoice(:audit),
    :merge(:audit, :tax),
    :record(:audit, 5),
    :combine(0, 1, :tax),
  ])
}
