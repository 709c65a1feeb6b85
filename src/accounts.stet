// The consultant adds an account for her bookkeeper or for someone at a client, and hands out its
// token.
import error
import json { Json }
import sql { Row }
import server/auth
import server/db { Page, Tx }
import server/http { Created }
import server/row
import server/verbs { Verbs }
import ./access { AccountId, ClientId, Consultant, Keyholder, Role }
import ./fields { Name, Paging }
import ./queries { NoFilter, OnlyPaged }

pub fn add_routes(edit router: access.Router) {
  router.change("POST /accounts", create)
  router.read("GET /accounts", list)

  // A token is never stored, so a retry can't be sent the same one. It gets a new one.
  router.change("POST /accounts/:id/token", replace_token, key: :ignored)
  router.change("DELETE /accounts/:id/token", revoke_token)
}

data Account is Json, Row { id: AccountId, name: Text, role: Role, client_id: ClientId? }
data NewAccount is Json { name: Name, role: Role, client_id: ClientId? = none }

fn create(keyholder: Keyholder, edit tx: Tx, new: NewAccount) -> Created<Account> {
  error.check(
    (new.role == :client) == (new.client_id is not none),
    "a client's account needs a client_id, and no other may have one",
  )

  if new.client_id is some(client_id) {
    _ = error.found(
      tx.one<ClientId>(
        "select id from {access.clients_to_sign_in(keyholder)} where id = {client_id}"
      )
    )
  }

  Created(row.required(tx.execute_one<Account>("""
    insert into {access.accounts(keyholder)} (name, role, client_id)
    values ({new.name}, {new.role}, {new.client_id}) returning id, name, role, client_id
    """)))
}

fn list(consultant: Consultant, paging: Paging, _: OnlyPaged<NoFilter>) -> Page<Account> {
  db.page<Account>(access.accounts_to_list(consultant), "id", paging.page())
}

// The account's last token stops working.
fn replace_token(keyholder: Keyholder, edit tx: Tx, id: AccountId) -> http.Response {
  token = auth.new_token()
  tx.must_change(
    "update {access.accounts(keyholder)} set token_hash = {token.hash} where id = {id}"
  )
  http.json_with_token(201, "token", token)
}

fn revoke_token(keyholder: Keyholder, edit tx: Tx, id: AccountId) {
  tx.must_change("update {access.accounts(keyholder)} set token_hash = null where id = {id}")
}
