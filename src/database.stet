// The tables, and the rules that the database itself keeps, whichever program writes to it.
import server/db
import server/idempotency_sql

pub type Migrations {}

// At startup the server runs any of these that it hasn't run before. To change a table, add a step
// at the end, and never edit one that has run.
pub Migrations is db.Schema {
  steps = [
    db.app_id("24501561f7399310"),
    idempotency_sql.create_table,
    db.step(
      "create_client",
      "create table client (id bigserial primary key, name text not null unique, notes text not null)",
    ),
    db.step(
      "create_account",
      """
        create table account (
          id bigserial primary key,
          name text not null,
          role text not null check (role in ('client', 'bookkeeper', 'consultant')),
          client_id bigint references client,
          token_hash bytea unique,
          check ((role = 'client') = (client_id is not null)));
        insert into account (name, role) values ('consultant', 'consultant')
        """,
    ),
    db.step(
      "create_project",
      """
        create table project (
          id bigserial primary key,
          client_id bigint not null references client,
          name text not null,
          increment_minutes bigint not null,
          rounding text not null,
          unique (client_id, name),
          unique (client_id, id));
        create table category (
          id bigserial primary key,
          project_id bigint not null references project,
          name text not null,
          name_key text not null,
          rate_cents bigint not null,
          unique (project_id, name_key),
          unique (project_id, id))
        """,
    ),
    db.step(
      "create_entry",
      """
        create table entry (
          id bigserial primary key,
          client_id bigint not null,
          project_id bigint not null,
          category_id bigint not null,
          worked_on date not null,
          minutes bigint not null check (minutes > 0),
          notes text not null,
          rate_cents bigint not null,
          increment_minutes bigint not null,
          rounding text not null,
          billed_minutes bigint not null,
          amount_cents bigint not null check (amount_cents >= 0),
          status text not null check (status in ('open', 'billed', 'replaced', 'withdrawn')),
          foreign key (client_id, project_id) references project (client_id, id),
          foreign key (project_id, category_id) references category (project_id, id));
        create index entry_by_day on entry (worked_on, id);
        create index entry_by_client on entry (client_id, worked_on, id);
        create index entry_by_project on entry (project_id, worked_on, id)
        """,
    ),
  ]
}
