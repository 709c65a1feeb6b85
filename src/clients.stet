// The consultant's clients. Only staff reach these routes.
import json { Json }
import sql { Row }
import server/db { Tx }
import server/http { Created }
import server/row
import server/verbs { Verbs }
import ./access { ClientId, Staff }
import ./fields { Name, Notes }

pub fn add_routes(edit router: http.Router<Text>) { router.change("POST /clients", create) }

// `notes` are the staff's own, about the client.
data Client is Json, Row { id: ClientId, name: Text, notes: Text }
data NewClient is Json { name: Name, notes: Notes = "" }

fn create(staff: Staff, edit tx: Tx, new: NewClient) -> Created<Client> {
  Created(row.required(tx.execute_one<Client>("""
    insert into {access.clients(staff)} (name, notes) values ({new.name}, {new.notes}) returning *
    """)))
}
