// Runs generated actions on the server and on a plain model of the books, and compares what each
// client is shown after every one. The model calls none of the server's code.
import json
import keys
import server/scenarios { Reply, TestClient }
import ./helpers {
  add_category, add_client, add_contact, add_project, as_preview, consultant, fake_keys, preview,
  with_reason, with_server,
}

with scenarios
with Keys, keys.KeyChecks = fake_keys()

table Project | client: Int | increment: Int | rounding: Str {
  audit       | 1           | 15             | "up"
  tax         | 1           | 10             | "down"
  launch      | 2           | 6              | "nearest"
}

// Each project has advice, and only two have travel.
table Category  | project: Project | title: Str | first_rate: Int {
  audit_advice  | :audit           | "Advice"   | 12_000
  audit_travel  | :audit           | "Travel"   | 6001
  tax_filing    | :tax             | "Filing"   | 3100
  tax_advice    | :tax             | "ADVICE"   | 7777
  launch_travel | :launch          | "Travel"   | 4000
  launch_advice | :launch          | "Advice"   | 9050
}

fn Project.id(self) -> Int { Int(self) + 1 }
fn Category.id(self) -> Int { Int(self) + 1 }
fn Project.categories(self) -> List<Category> { Category.all.filter(each => each.project == self) }

// Which category a request names, if any. A `foreign` one isn't the destination's.
type Choice = by_name | first | second | foreign

fn Choice.category(self, to: Project) -> Category? {
  match self {
    :by_name => none
    :first => to.categories()[0]
    :second => to.categories()[1]
    :foreign => Category.all.first_where(each => each.project != to)
  }
}

fn Choice.json(self, to: Project) -> Text {
  if @category(to) is some(chosen) { "{chosen.id()}" } else { "null" }
}

// Returns none if the work has no place there.
fn Choice.place(self, source: Category, to: Project) -> Category? {
  to.categories().first_where(each => {
    if self == :by_name {
      each.title.lower_ascii() == source.title.lower_ascii()
    } else {
      each == @category(to)
    }
  })
}

type Pick = Int where 0 <= it < 12  // Chooses among the current entries.
type Worked = Int where 1 <= it <= 200
type Rate = Int where 0 <= it <= 30_000
type Day = Int where 1 <= it <= 3    // of February 2027
type Start = Int where 0 <= it <= 4  // A rate's day, or 0 for the first rate.
type Increment = Int where 1 <= it <= 30

type Action =
  | record(Category, Worked, Day)
  | withdraw(Pick)
  | invoice(Project)
  | set_rate(Category, Rate, Start)
  | remove_rate(Category, Day)
  | set_increment(Project, Increment)
  | move(Pick, Project, Choice)
  | move_two(Pick, Pick, Project, Choice, Choice)
  | split(Pick, Worked, Project, Choice)
  | combine(Pick, Pick, Project, Choice)
  | merge(Project, Project, Choice, Choice)  // It has a choice for each of the source's categories.

type Actions = List<Action> where it.size <= 14

data Filed {
  id: Int,
  category: Category,
  day: Int,
  minutes: Int,
  rate: Int,
  increment: Int,
  notes: Text,
  is_billed: Bool,
  invoice_id: Int? = none,
  past: List<Int> = [],  // The refilings that led to it.
}

fn Filed.project(self) -> Project { @category.project }
fn Filed.client(self) -> Int { @category.project.client }

fn Filed.billed_minutes(self) -> Int {
  over = @minutes % @increment
  goes_up =
    over > 0 and (@project() == :audit or (@project() == :launch and 2 * over >= @increment))
  @minutes - over + if goes_up { @increment } else { 0 }
}

fn Filed.cents(self) -> Int {
  sixtieths = @billed_minutes() * @rate
  sixtieths / 60 + if sixtieths % 60 >= 30 { 1 } else { 0 }
}

fn date(day: Int) -> Text { "2027-02-0{day}" }

// A credit's sign is -1, and a charge's is 1.
data Correction { filed: Filed, sign: Int, refiling: Int }

data Model {
  entries: List<Filed> = [],  // By day, and then by id.
  last_id: Int = 0,
  worked: Int = 0,  // The minutes that were recorded and not withdrawn.
  rates: Map<(Category, Int), Int> = Map.of(Category.all, each => ((each, 0), each.first_rate)),
  increments: List<Int> = Project.all.map(project => project.increment),
  merged: List<Project> = [],
  invoices: List<Text> = [],  // Each as it was first sent.
  corrections: List<Correction> = [],
  asked: Int = 0,  // How many refilings have been asked for.
  crossings: List<Int> = [],
  for_staff: List<Int> = [],                      // The refilings whose reasons no client reads.
  previewed: List<(Int, Int, Int, Int)>? = none,  // The server's preview of the latest action.
}

fn Model.pick(self, pick: Pick) -> Filed? { @entries.get(pick % max(@entries.size, 1)) }

// Each refiling has its own, apart from every third, which has none.
fn reason_of(refiling: Int) -> Text {
  if refiling % 3 == 0 { "" } else { "Reason {refiling}" }
}

fn Model.rate_on(self, category: Category, day: Int) -> Int {
  @rates.get((category, day)) else @rate_on(category, day - 1)
}

// The next entry, at its day's rate and with today's rounding.
fn Model.next(
  edit self,
  category: Category,
  day: Int,
  minutes: Int,
  notes: Str,
  is_billed: Bool,
) -> Filed {
  @last_id += 1
  (rate, increment) = (@rate_on(category, day), @increments[Int(category.project)])
  Filed { id: @last_id, category, day, minutes, rate, increment, notes, is_billed }
}

fn Model.file(edit self, filed: Filed) {
  @entries.push(filed)
  @entries.sort_by(each => each.day)
  if filed.is_billed {
    @corrections.push(Correction { filed, sign: 1, refiling: @asked })
  }
}

fn Model.retire(edit self, gone: Filed) {
  @entries.retain(filed => filed.id != gone.id)
  if gone.is_billed {
    @corrections.push(Correction { filed: gone, sign: -1, refiling: @asked })
  }
}

fn Model.replace(edit self, olds: [Filed], parts: [(Category, Int, Text)]) {
  for gone in olds { @retire(gone) }
  Filed { day, rate, increment, is_billed, .. } = olds[0]
  past = olds.flat_map(gone => copy gone.past) + [@asked]
  for (category, minutes, notes) in parts {
    stays =
      olds.all(gone => (gone.category, gone.rate, gone.increment) == (category, rate, increment))
    today = Filed { ..@next(category, day, minutes, notes, is_billed), past }
    @file(if stays { Filed { ..today, rate, increment } } else { today })
  }
}

// Moves each entry to its place, if they all have one.
fn Model.move_all(edit self, moves: [(Filed, Category?)]) {
  for (filed, place) in moves {
    to = place else panic("the move was allowed")
    notes = if filed.client() == to.project.client { filed.notes } else { "" }
    @replace([filed], [(to, filed.minutes, notes)])
  }
}

// Replaces every entry that isn't at its day's rate, whichever rate it was that changed.
fn Model.reprice(edit self) {
  for gone in copy @entries {
    rate = @rate_on(gone.category, gone.day)
    if rate != gone.rate {
      @retire(gone)
      @last_id += 1
      @file(Filed { ..gone, id: @last_id, rate, invoice_id: none, past: gone.past + [@asked] })
    }
  }
}

// Hides reasons for the latest refiling, given the entries that there were before it.
fn Model.withhold(edit self, earlier: [Filed]) {
  touched = earlier.filter(filed => not @entries.has(filed))
    + @entries.filter(filed => not earlier.has(filed))
  past = touched.flat_map(filed => copy filed.past)
  if touched.any(filed => filed.client() != touched[0].client()) {
    @crossings.push(@asked)
    @for_staff += past
  } else if past.any(refiling => @crossings.has(refiling)) {
    @for_staff.push(@asked)
  }
}

// Expects the server to accept a request exactly if the model allows it.
fn is_done(path: Str, request: Str, is_allowed: Bool) -> Bool {
  status = consultant().post(path, request).status()
  expect if is_allowed { status == 201 } else { status is 400 | 409 | 422 }
  is_allowed
}

// Like `is_done`, but it gives a reason, and asks for a preview first.
fn Model.is_refiled(edit self, path: Str, unexplained: Str, is_allowed: Bool) -> Bool {
  @asked += 1
  request = with_reason(unexplained, reason_of(@asked))
  if is_allowed {
    @previewed = preview(path, request)
  } else {
    expect consultant().post(path, as_preview(request)).body
      == consultant().post(path, request).body
  }

  is_done(path, request, is_allowed)
}

fn Model.record(edit self, category: Category, minutes: Int, day: Int) {
  notes = "Note {@last_id}"
  request = json.object()
    .put("project_id", category.project.id())
    .put("category_id", category.id())
    .put("worked_on", date(day))
    .put("minutes", minutes)
    .put("notes", notes)
  if is_done("/entries", request.finish(), not @merged.has(category.project)) {
    filed = @next(category, day, minutes, notes, false)
    @file(filed)
    @worked += minutes
  }
}

fn Model.withdraw(edit self, filed: Filed) {
  expect consultant().delete("/entries/{filed.id}").status()
    == if filed.is_billed { 409 } else { 204 }
  if not filed.is_billed {
    @entries.retain(each => each.id != filed.id)
    @worked -= filed.minutes
  }
}

fn Model.invoice(edit self, client: Int) {
  due = @entries.filter(filed => filed.client() == client and not filed.is_billed)
  if not is_done("/invoices", "\{\"client_id\":{client}}", not due.is_empty()) { return }

  invoice_id = @invoices.size + 1
  invoice = consultant().get("/invoices/{invoice_id}")
  expect invoice.int_at("total_cents") == due.sum(filed => filed.cents())
  for at, filed in due { compare_line(invoice, "lines.{at}", filed, 1) }
  @invoices.push(invoice.body)
  for edit filed in @entries {
    if due.has(filed) { filed = Filed { ..filed, is_billed: true, invoice_id } }
  }
}

fn Model.set_rate(edit self, category: Category, rate: Int, start: Int) {
  starts_on = if start == 0 { "null" } else { json.quote(date(start)) }
  request = "\{\"category_id\":{category.id()},\"rate_cents\":{rate},\"starts_on\":{starts_on}}"
  if @is_refiled("/rate-changes", request, not @merged.has(category.project)) {
    @rates[(category, start)] = rate
    @reprice()
  }
}

fn Model.remove_rate(edit self, category: Category, day: Int) {
  request = "\{\"category_id\":{category.id()},\"starts_on\":{json.quote(date(day))}}"
  if not @merged.has(category.project) and not @rates.has((category, day)) {
    expect consultant().post("/rate-removals", request).status() == 404
  } else if @is_refiled("/rate-removals", request, not @merged.has(category.project)) {
    _ = @rates.swap_remove((category, day))
    @reprice()
  }
}

fn Model.move(edit self, asked: [(Filed, Choice)], to: Project) {
  moves = asked.map(((filed, choice)) => (copy filed, choice.place(filed.category, to)))
  listed = asked.map(((filed, choice)) => "\{\"id\":{filed.id},\"category_id\":{choice.json(to)}}")
  request = "\{\"entries\":[{listed.join(",")}],\"project_id\":{to.id()}}"
  is_allowed = not @merged.has(to)
    and Set.of(asked.map(((filed, _)) => filed.id)).size == asked.size
    and moves.all(((filed, place)) => place is not none and place != filed.category)
  if @is_refiled("/moves", request, is_allowed) { @move_all(moves) }
}

fn Model.split(edit self, filed: Filed, minutes: Int, to: Project, choice: Choice) {
  (rest, place) = (filed.minutes - minutes, choice.place(filed.category, to))
  request = """
    \{"entry_id":{filed.id},"parts":[\{"minutes":{rest},"notes":"Rest"},
      \{"minutes":{minutes},"notes":"Part","project_id":{to.id()},"category_id":{choice.json(to)}}]}
    """
  is_allowed = rest > 0 and place is not none and not @merged.has(to)
  if @is_refiled("/splits", request, is_allowed) and place is some(category) {
    @replace([filed], [(filed.category, rest, "Rest"), (category, minutes, "Part")])
  }
}

fn Model.combine(edit self, a: Filed, b: Filed, to: Project, choice: Choice) {
  place = choice.place(a.category, to)
  request = """
    \{"entry_ids":[{a.id},{b.id}],"notes":"Both",
      "project_id":{to.id()},"category_id":{choice.json(to)}}
    """
  is_allowed = a.id != b.id
    and a.day == b.day
    and a.is_billed == b.is_billed
    and place is not none
    and place == choice.place(b.category, to)
    and not @merged.has(to)
  if @is_refiled("/combinations", request, is_allowed) and place is some(category) {
    @replace([a, b], [(category, a.minutes + b.minutes, "Both")])
  }
}

fn Model.merge(edit self, source: Project, to: Project, choices: [Choice]) {
  choice_for = Map.of([0, 1], at => (source.categories()[at], choices[at]))
  mappings = choice_for.filter_map((category, choice) => {
    "\{\"from_id\":{category.id()},\"to_id\":{(try choice.category(to)).id()}}"
  })

  request = """
    \{"project_id":{source.id()},"into_project_id":{to.id()},"category_map":[{mappings.join(",")}]}
    """
  moves = @entries.filter(filed => filed.project() == source).map(filed => {
    (copy filed, choice_for[filed.category].place(filed.category, to))
  })

  is_allowed = source != to
    and not (@merged.has(source) or @merged.has(to) or choices.has(:foreign))
    and moves.all(((_, place)) => place is not none)
  if @is_refiled("/merges", request, is_allowed) {
    @move_all(moves)
    @merged.push(source)
  }
}

fn Model.act(edit self, action: Action) {
  match action {
    :record(category, minutes, day) => @record(category, minutes, day)
    :withdraw(pick) => @withdraw(@pick(pick) else return)
    :invoice(project) => @invoice(project.client)
    :set_rate(category, rate, start) => @set_rate(category, rate, start)
    :remove_rate(category, day) => @remove_rate(category, day)
    :set_increment(project, minutes) => {
      _ = consultant().patch("/projects/{project.id()}", "\{\"increment_minutes\":{minutes}}")
      @increments[Int(project)] = minutes
    }
    :move(pick, to, choice) => @move([(@pick(pick) else return, choice)], to)
    :move_two(one, other, to, choice, other_choice) =>
      @move([(@pick(one) else return, choice), (@pick(other) else return, other_choice)], to)
    :split(pick, minutes, to, choice) => @split(@pick(pick) else return, minutes, to, choice)
    :combine(one, other, to, choice) =>
      @combine(@pick(one) else return, @pick(other) else return, to, choice)
    :merge(source, to, choice, other_choice) => @merge(source, to, [choice, other_choice])
  }
}

// An entry, an invoice's line and a correction all have these.
fn compare_figures(reply: Reply, item: Str, filed: Filed, sign: Int) {
  expect reply.text_at("{item}.project_name") == filed.project().name
  expect reply.text_at("{item}.category_name") == filed.category.title
  expect reply.text_at("{item}.worked_on") == date(filed.day)
  expect reply.int_at("{item}.rate_cents") == filed.rate
  expect reply.int_at("{item}.minutes") == sign * filed.minutes
  expect reply.int_at("{item}.billed_minutes") == sign * filed.billed_minutes()
  expect reply.int_at("{item}.amount_cents") == sign * filed.cents()
}

fn compare_line(reply: Reply, item: Str, filed: Filed, sign: Int) {
  expect reply.int_at("{item}.entry_id") == filed.id
  compare_figures(reply, item, filed, sign)
}

fn Model.compare(self, client: Int, statement: Reply) {
  own = @entries.filter(filed => filed.client() == client).reversed()
  expect statement.int_at("entries.items.size") == own.size
  for at, filed in own {
    item = "entries.items.{at}"
    expect statement.int_at("{item}.id") == filed.id
    expect statement.int_at("{item}.project_id") == filed.project().id()
    expect statement.int_at("{item}.category_id") == filed.category.id()
    expect statement.text_at("{item}.notes") == filed.notes
    expect statement.text_at("{item}.status") == if filed.is_billed { "billed" } else { "open" }
    expect statement.int_at("{item}.rate_cents") == @rate_on(filed.category, filed.day)
    compare_figures(statement, item, filed, 1)
  }

  corrections = @corrections.filter(correction => correction.filed.client() == client).reversed()
  expect statement.int_at("corrections.items.size") == corrections.size
  for at, correction in corrections {
    item = "corrections.items.{at}"
    compare_line(statement, item, correction.filed, correction.sign)
    shown = json.parse(statement.json_at(item))
    expect shown.at("corrects_invoice_id").opt_int() == correction.filed.invoice_id
    reason = if @for_staff.has(correction.refiling) { "" } else { reason_of(correction.refiling) }
    expect shown.at("reason").opt_text() == if reason.is_empty() { none } else { some(reason) }
  }

  // Whatever has happened, a client has been billed for just the billed work that's now theirs.
  owed = own.filter(filed => filed.is_billed).sum(filed => filed.cents())
  expect statement.int_at("totals.billed_cents") == owed
}

fn worth(entries: [Filed], is_billed: Bool) -> Int {
  entries.filter(filed => filed.is_billed == is_billed).sum(filed => filed.cents())
}

// What a preview should have said, from the entries before a refiling and after it.
fn effects(earlier: [Filed], later: [Filed]) -> List<(Int, Int, Int, Int)> {
  [1, 2].filter_map(client => {
    lost = earlier.filter(filed => filed.client() == client and not later.has(filed))
    gained = later.filter(filed => filed.client() == client and not earlier.has(filed))
    if lost.is_empty() and gained.is_empty() { return none }
    (client, -worth(lost, true), worth(gained, true), worth(gained, false) - worth(lost, false))
  })
}

// Returns how many refilings were saved.
fn play(actions: [Action]) -> Int {
  var saved = 0
  with_server(() => {
    contacts = [add_contact("ann", add_client("Acme")), add_contact("bo", add_client("Bolt"))]
    for project in Project.all {
      _ = add_project(project.client, project.name, project.increment, project.rounding)
    }

    for each in Category.all {
      _ = add_category(each.project.id(), each.title, each.first_rate)
    }

    // Each run begins with some billed work and some open.
    var model = Model {}
    for action in [
      Action.record(:audit_advice, 50, 2),
      :record(:tax_advice, 125, 2),
      :record(:audit_travel, 80, 2),
      :invoice(:audit),
      :record(:launch_advice, 33, 2),
      :record(:audit_advice, 7, 2),
      :record(:tax_filing, 64, 2),
    ] {
      model.act(action)
    }

    for action in actions {
      earlier = copy model.entries
      model.act(action)
      if model.previewed.take() is some(said) {
        expect said == effects(earlier, model.entries)
        model.withhold(earlier)
      }

      statements = contacts.map(contact => contact.get("/statement"))
      for at, statement in statements { model.compare(at + 1, statement) }
      expect statements.sum(statement => statement.int_at("totals.minutes")) == model.worked
    }

    for at, issued in model.invoices {
      expect consultant().get("/invoices/{at + 1}").body == issued
    }

    saved = consultant().get("/refilings").int_at("items.size")
  })

  saved
}

test "the server agrees with a plain model" (actions: Actions) {
  set_time_limit(5m)
  _ = play(actions)
}

test "the server agrees with the model through each kind of action" {
  actions: List<Action> = [
    :set_rate(:audit_advice, 20_001, 3),
    :set_increment(:audit, 20),
    :split(0, 20, :launch, :by_name),
    :move(0, :launch, :by_name),
    :combine(1, 2, :tax, :by_name),
    :move(0, :tax, :by_name),  // It's refused, since that project has no travel.
    :move_two(0, 1, :launch, :by_name, :first),
    :record(:tax_advice, 9, 2),
    :invoice(:launch),
    :split(0, 5, :audit, :second),
    :combine(0, 1, :tax, :first),
    :move(0, :tax, :first),
    :merge(:launch, :audit, :by_name, :second),
    :record(:audit_travel, 11, 2),
    :withdraw(7),
    :invoice(:audit),
    :merge(:audit, :tax, :by_name, :by_name),  // So is this.
    :merge(:audit, :tax, :by_name, :first),
    :record(:audit_advice, 5, 2),
    :combine(0, 1, :tax, :second),
  ]
  expect play(actions) == 11
}

test "the server agrees with the model as rates come and go around the work" {
  actions: List<Action> = [
    :set_rate(:audit_advice, 20_001, 3),
    :record(:audit_advice, 20, 3),
    :record(:audit_advice, 20, 1),
    :set_rate(:audit_advice, 15_000, 2),
    :invoice(:audit),
    :set_increment(:audit, 7),
    :set_rate(:audit_advice, 0, 0),
    :set_rate(:launch_advice, 9999, 3),
    :move_two(0, 7, :launch, :by_name, :by_name),
    :remove_rate(:audit_advice, 2),
    :remove_rate(:audit_advice, 2),  // It's refused.
    :set_rate(:launch_advice, 5000, 1),
    :remove_rate(:launch_advice, 3),
    :merge(:launch, :audit, :by_name, :by_name),
    :remove_rate(:launch_advice, 1),  // So is this.
    :remove_rate(:audit_advice, 3),
  ]
  expect play(actions) == 10
}
