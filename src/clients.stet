// The consultant's clients. Only staff reach these routes.
import error
import json { Json }
import sql { Row }
import server/db { Page, Tx }
import server/http { Created }
import server/row
import server/verbs { Verbs }
import ./access { ClientId, Editor, Staff }
import ./fields { Name, Notes, Paging }
import ./queries { NoFilter, OnlyPaged }

pub fn add_routes(edit router: access.Router) {
  router.change("POST /clients", create)
  router.read("GET /clients", list)
  router.read("GET /clients/:id", show)
  router.change("PATCH /clients/:id", change)
}

// `notes` are the staff's own, about the client.
data Client is Json, Row { id: ClientId, name: Text, notes: Text }
data NewClient is Json { name: Name, notes: Notes = "" }

fn create(editor: Editor, edit tx: Tx, new: NewClient) -> Created<Client> {
  Created(row.required(tx.execute_one<Client>("""
    insert into {access.clients(editor)} (name, notes) values ({new.name}, {new.notes}) returning *
    """)))
}

fn list(staff: Staff, paging: Paging, _: OnlyPaged<NoFilter>) -> Page<Client> {
  db.page<Client>(access.as_viewer(staff).clients(), "id", paging.page())
}

fn show(staff: Staff, id: ClientId) -> Client {
  error.found(db.find<Client>(access.as_viewer(staff).clients(), id))
}

data ClientChanges is Json { name: Name? = none, notes: Notes? = none }

fn change(editor: Editor, edit tx: Tx, id: ClientId, changes: ClientChanges) -> Client {
  error.found(tx.execute_one<Client>("""
    update {access.clients(editor)}
    set name = coalesce({changes.name}, name), notes = coalesce({changes.notes}, notes)
    where id = {id} returning *
    """))
}
