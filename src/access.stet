// Who is calling, and which rows they may reach. A statement can only take a table from one of
// these functions, so a handler can't forget whose rows it may show.

import json { Json }
import keys
import sql { Everyone, Row, Writable }
import server/auth
import server/http
import server/row_ids { Id }
import server/tables

// ## Callers

// In order of rank, since the library knows a role by its number.
pub type Role = client | bookkeeper | consultant
pub Role is Json
pub Role is Row

// The consultant or her bookkeeper.
pub type Staff = http.Staff<Text>

const consultant_id: Str = "1"

// The consultant's token is a setting.
pub fn sign_in(request: http.SignInRequest, admin_token: keys.Key) -> auth.SignIn<Text> {
  proof = auth.verify_key("ADMIN_TOKEN", request.bearer(), admin_token) catch e {
    return auth.key_unavailable(e)
  }

  auth.by_proof_lookup(proof, _ => :found(copy consultant_id, Int(Role.consultant)))
}

// ## Tables

pub type Clients {}
pub type ClientId = Id<Clients>
Clients is tables.Shared { name = "client" }

pub Clients is row_ids.Table {
  Key = Int
  fn column() -> row_ids.Column { Clients.whole().ids_in("id") }
}

// ## What staff reach

pub fn clients(_: Staff) -> Writable<Clients, Everyone> { Clients.rows() }
