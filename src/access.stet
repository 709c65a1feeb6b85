// Who is calling, and which rows they may reach. A statement can only take a table from one of
// these functions, so a handler can't forget whose rows it may show.

import error
import json { Json }
import keys
import sql { Everyone, Row, Rows, Writable }
import server/auth
import server/db
import server/http
import server/row
import server/row_ids { Id }
import server/tables
import server/verbs
import ./queries

// ## Callers

// In order of rank, since the library knows a role by its number.
pub type Role = client | bookkeeper | consultant
pub Role is Json
pub Role is Row

// Whoever sent a request, and the hash of the token that they sent. ADMIN_TOKEN has none.
pub type Bearer { account_id: Int, token_hash: [u8; 32]? }

pub type Router = http.Router<Bearer>

// The consultant or her bookkeeper.
pub type Staff = http.Staff<Bearer>

// She alone decides who may sign in.
pub type Consultant = verbs.HasRole<Bearer, 2>
expect Int(Role.consultant) == 2

// A migration adds this account.
const consultant_id = 1

data TokenOwner is Row { id: Int, role: Role }

// The consultant's token is a setting. Every other is stored, as its hash.
pub fn sign_in(request: http.SignInRequest, admin_token: keys.Key) -> auth.SignIn<Bearer> {
  proof = auth.verify_key("ADMIN_TOKEN", request.bearer(), admin_token) catch e {
    return auth.key_unavailable(e)
  }

  if proof is not none {
    admin = Bearer { account_id: consultant_id, token_hash: none }
    return auth.by_proof_lookup_with_id(proof, _ => :found(admin, Int(Role.consultant)), name_of)
  }

  auth.by_hash_with_id(request.bearer(), hash => find_bearer(hash), name_of)
}

fn find_bearer(token_hash: [u8; 32]) -> auth.LookupResult<Bearer> {
  owner = Accounts.whole().find_by_token<TokenOwner>("token_hash", token_hash) else return :unknown
  :found(Bearer { account_id: owner.id, token_hash }, Int(owner.role))
}

fn name_of(bearer: Bearer) -> Text { "{bearer.account_id}" }

// A token may end after `sign_in`, while its request waits. So a write looks it up again, and keeps
// it from being ended or replaced until the commit.
fn Bearer.hold_token(self, edit tx: db.Tx) {
  hash = @token_hash else return
  _ = tx.one<Int>("select id from {Accounts.rows()} where token_hash = {hash} for share")
    else fail error.new(401, "that token has ended", code: "token_ended")
}

// ## Tables

pub type Clients {}
pub type ClientId = Id<Clients>
Clients is tables.Shared { name = "client" }

pub Clients is row_ids.Table {
  Key = Int
  fn column() -> row_ids.Column { Clients.whole().ids_in("id") }
}

pub type Accounts {}
pub type AccountId = Id<Accounts>
Accounts is tables.Shared { name = "account" }

pub Accounts is row_ids.Table {
  Key = Int
  fn column() -> row_ids.Column { Accounts.whole().ids_in("id") }
}

pub type Projects {}
pub type ProjectId = Id<Projects>
Projects is tables.Shared { name = "project" }

pub Projects is row_ids.Table {
  Key = Int
  fn column() -> row_ids.Column { Projects.whole().ids_in("id") }
}

pub type Categories {}
pub type CategoryId = Id<Categories>
Categories is tables.Shared { name = "category" }

pub Categories is row_ids.Table {
  Key = Int
  fn column() -> row_ids.Column { Categories.whole().ids_in("id") }
}

pub type Rates {}
Rates is tables.Shared { name = "rate" }

pub type Entries {}
pub type EntryId = Id<Entries>
Entries is tables.Shared { name = "entry" }

pub Entries is row_ids.Table {
  Key = Int
  fn column() -> row_ids.Column { Entries.whole().ids_in("id") }
}

pub type Invoices {}
pub type InvoiceId = Id<Invoices>
Invoices is tables.Shared { name = "invoice" }

pub Invoices is row_ids.Table {
  Key = Int
  fn column() -> row_ids.Column { Invoices.whole().ids_in("id") }
}

pub type Lines {}
pub type LineId = Id<Lines>
Lines is tables.Shared { name = "line" }

pub Lines is row_ids.Table {
  Key = Int
  fn column() -> row_ids.Column { Lines.whole().ids_in("id") }
}

pub type Refilings {}
pub type RefilingId = Id<Refilings>
Refilings is tables.Shared { name = "refiling" }

pub Refilings is row_ids.Table {
  Key = Int
  fn column() -> row_ids.Column { Refilings.whole().ids_in("id") }
}

pub type Replacements {}
Replacements is tables.Shared { name = "replacement" }

type Turn {}
Turn is tables.Shared { name = "turn" }

// ## What the consultant changes

// The consultant, as she changes accounts. She doesn't wait for a turn, so that a token can be
// ended during someone else's merge.
pub check Keyholder {}

pub Keyholder is verbs.Caller<Bearer> {
  checks = ["consultant"]
  role = Int(Role.consultant)

  fn enter(_by: http.SignedIn<Bearer>, request: http.Request) { queries.refuse_any(request) }

  fn admit(take by: http.SignedIn<Bearer>, _given: (), edit tx: db.Tx) -> Keyholder {
    by.id.hold_token(edit tx)
    Keyholder {}
  }
}

pub fn accounts(_: Keyholder) -> Writable<Accounts, Everyone> { Accounts.rows() }
pub fn accounts_to_list(_: Consultant) -> Rows<Accounts> { Accounts.rows().read_only() }
pub fn clients_to_sign_in(_: Keyholder) -> Rows<Clients> { Clients.rows().read_only() }

// ## What staff change

// A member of staff whose turn it is to change the books. Admitting one takes a lock until the
// commit, so what a handler has read stays true, across all copies of the server. Serializable
// transactions wouldn't do, since a long merge would lose to every entry that's recorded meanwhile.
// Date a row by `clock_timestamp()`, since `now()` is from before the wait for the turn.
pub check Editor { pub readonly account_id: Int }

pub Editor is verbs.Caller<Bearer> {
  checks = ["staff"]

  fn enter(_by: Staff, request: http.Request) { queries.refuse_any(request) }

  fn admit(take by: Staff, _given: (), edit tx: db.Tx) -> Editor {
    _ = row.required(tx.one<Int>("select id from {Turn.rows()} where id = 1 for update"))
    by.id.hold_token(edit tx)
    Editor { account_id: by.id.account_id }
  }
}

pub fn clients(_: Editor) -> Writable<Clients, Everyone> { Clients.rows() }
pub fn projects(_: Editor) -> Writable<Projects, Everyone> { Projects.rows() }
pub fn categories(_: Editor) -> Writable<Categories, Everyone> { Categories.rows() }
pub fn rates(_: Editor) -> Writable<Rates, Everyone> { Rates.rows() }
pub fn entries(_: Editor) -> Writable<Entries, Everyone> { Entries.rows() }
pub fn invoices(_: Editor) -> Writable<Invoices, Everyone> { Invoices.rows() }
pub fn lines(_: Editor) -> Writable<Lines, Everyone> { Lines.rows() }
pub fn refilings(_: Editor) -> Writable<Refilings, Everyone> { Refilings.rows() }
pub fn replacements(_: Editor) -> Writable<Replacements, Everyone> { Replacements.rows() }

// ## What decides who reads a reason

// It reads every client's names and notes. It can give readers only to a reason that it hasn't yet
// decided on, and can take them from any.
pub check Screener {}

pub fn Editor.screener(self) -> Screener { Screener {} }
pub fn screener_at_start() -> Screener { Screener {} }

pub fn Screener.clients(self) -> Rows<Clients> { Clients.rows().read_only() }
pub fn Screener.entries(self) -> Rows<Entries> { Entries.rows().read_only() }
pub fn Screener.invoices(self) -> Rows<Invoices> { Invoices.rows().read_only() }
pub fn Screener.lines(self) -> Rows<Lines> { Lines.rows().read_only() }
pub fn Screener.replacements(self) -> Rows<Replacements> { Replacements.rows().read_only() }

pub fn Screener.crossings(self) -> Rows<Refilings> {
  Refilings.rows().read_only().where("cardinality(side_ids) > 0")
}

pub fn Screener.unscreened(self) -> Writable<Refilings, Everyone> {
  Refilings.rows().where("reason <> '' and reason_reader_ids is null")
}

pub fn Screener.withhold(self, edit tx: db.Tx, ids: [RefilingId]) {
  tx.execute("""
    update {Refilings.rows()} set reason_reader_ids = array[]::bigint[]
    where id = any({ids}) and reason_reader_ids is distinct from array[]::bigint[]
    """)
}

// ## What staff and clients see

type Scope = every_client | one_client(ClientId)

// Someone who reads the books. Staff see all of them, and a client sees their own part.
pub check Viewer { scope: Scope }

pub Viewer is verbs.Caller<Bearer> {
  checks = ["account"]

  fn admit(take by: http.SignedIn<Bearer>, _given: (), edit tx: db.Tx) -> Viewer {
    if by.role >= Int(Role.bookkeeper) { return Viewer { scope: :every_client } }
    client_id = tx.one<ClientId>("""
      select client_id from {Accounts.rows()}
      where id = {by.id.account_id} and client_id is not null
      """)
      else fail error.forbidden()
    Viewer { scope: :one_client(client_id) }
  }
}

pub fn as_viewer(_: Staff) -> Viewer { Viewer { scope: :every_client } }
pub fn Editor.viewer(self) -> Viewer { Viewer { scope: :every_client } }

// This is none for staff.
pub fn Viewer.client_id(self) -> ClientId? {
  if @scope is :one_client(id) { id } else { none }
}

// Narrows a table that has a client_id to the rows of the viewer's client.
fn Viewer.own<T: sql.Named>(self, all: Rows<T>) -> Rows<T> {
  match @scope {
    :every_client => copy all
    :one_client(id) => all.where("client_id = {id}")
  }
}

pub fn Viewer.projects(self) -> Rows<Projects> { @own(Projects.rows().read_only()) }
pub fn Viewer.invoices(self) -> Rows<Invoices> { @own(Invoices.rows().read_only()) }
pub fn Viewer.lines(self) -> Rows<Lines> { @own(Lines.rows().read_only()) }

pub fn Viewer.clients(self) -> Rows<Clients> {
  rows = Clients.rows().read_only()
  if @scope is :one_client(id) { rows.where("id = {id}") } else { rows }
}

pub fn Viewer.categories(self) -> Rows<Categories> {
  Categories.rows().read_only().where("project_id in (select id from {@projects()})")
}

pub fn Viewer.rates(self) -> Rows<Rates> {
  Rates.rows().read_only().where("category_id in (select id from {@categories()})")
}

// A client isn't shown history. The notes of an entry that was moved away may be another client's.
pub fn Viewer.entries(self) -> Rows<Entries> {
  rows = @own(Entries.rows().read_only())
  if @scope is :every_client { rows } else { rows.where("status in ('open', 'billed')") }
}

pub data Reason is Row { replacement_id: Int, reason: Text }

// The reason for each replacement's corrections, if its refiling was given one. A client gets only
// those that reasons.stet has found fit for them.
pub fn Viewer.reasons(self) -> Rows<Reason> {
  var given = Refilings.rows().read_only().where("reason <> ''")
  if @scope is :one_client(id) { given = given.where("{id} = any(reason_reader_ids)") }
  """
    select replacement.id as replacement_id, refiling.reason
    from {Replacements.rows()} join {given} on refiling.id = replacement.refiling_id
    """
}

// A refiling names both sides of a move, so only staff see one, or look things up by one.
pub fn Viewer.refilings(self) -> Rows<Refilings> {
  if @scope is not :every_client { fail error.forbidden() }
  Refilings.rows().read_only()
}

pub fn Viewer.replacements(self) -> Rows<Replacements> {
  if @scope is not :every_client { fail error.forbidden() }
  Replacements.rows().read_only()
}

pub fn Viewer.replacements_of(self, refiling_id: RefilingId) -> Rows<Replacements> {
  @replacements().where("refiling_id = {refiling_id}")
}
