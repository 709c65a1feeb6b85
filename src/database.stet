// The tables, and the rules that the database itself keeps, whichever program writes to it.
//
// These are the rules in force, beside the tables' own keys and checks. Keep this list up to date.
//
//   invoice_is_final, invoice_is_kept  An invoice is never changed or deleted.
//   line_is_final, line_is_kept        Nor is one of its lines, or a correction.
//   invoice_adds_up                    An invoice has the count and the total of its lines.
//   entry_is_kept                      An entry is never deleted.
//   entry_keeps_work_and_terms_2       Only its notes change, and its status, which goes forward.
//   entry_matches_its_lines            It's charged and credited as its status and figures say.
//   replacement_keeps_minutes          The new entries have the minutes of the old.
//   corrections_are_paired             A replacement credits as many minutes as it charges.
//   merged_project_is_empty            A merged project has no open or billed entry.
//
// Three others are still among the steps, where each is marked as dropped.
import server/db
import server/db_rules
import server/idempotency_sql

pub type Migrations {}

// At startup the server runs any of these that it hasn't run before. To change a table, add a step
// at the end, and never edit one that has run.
pub Migrations is db.Schema {
  steps = [
    db.app_id("24501561f7399310"),
    idempotency_sql.create_table,
    db.step(
      "create_client",
      """
        create table client (
          id bigserial primary key,
          name text not null unique,
          notes text not null)
        """,
    ),
    db.step(
      "create_account",
      """
        create table account (
          id bigserial primary key,
          name text not null,
          role text not null check (role in ('client', 'bookkeeper', 'consultant')),
          client_id bigint references client,
          token_hash bytea unique,
          check ((role = 'client') = (client_id is not null)));
        insert into account (name, role) values ('consultant', 'consultant')
        """,
    ),
    db.step(
      "create_project",
      """
        create table project (
          id bigserial primary key,
          client_id bigint not null references client,
          name text not null,
          increment_minutes bigint not null,
          rounding text not null,
          unique (client_id, name),
          unique (client_id, id));
        create table category (
          id bigserial primary key,
          project_id bigint not null references project,
          name text not null,
          name_key text not null,
          rate_cents bigint not null,
          unique (project_id, name_key),
          unique (project_id, id))
        """,
    ),
    db.step(
      "create_entry",
      """
        create table entry (
          id bigserial primary key,
          client_id bigint not null,
          project_id bigint not null,
          category_id bigint not null,
          worked_on date not null,
          minutes bigint not null check (minutes > 0),
          notes text not null,
          rate_cents bigint not null,
          increment_minutes bigint not null,
          rounding text not null,
          billed_minutes bigint not null,
          amount_cents bigint not null check (amount_cents >= 0),
          status text not null check (status in ('open', 'billed', 'replaced', 'withdrawn')),
          foreign key (client_id, project_id) references project (client_id, id),
          foreign key (project_id, category_id) references category (project_id, id));
        create index entry_by_day on entry (worked_on, id);
        create index entry_by_client on entry (client_id, worked_on, id);
        create index entry_by_project on entry (project_id, worked_on, id)
        """,
    ),

    // `line` is the ledger. It has each invoice's lines, and each correction.
    db.step(
      "create_invoice",
      """
        create table invoice (
          id bigint primary key,
          client_id bigint not null references client,
          client_name text not null,
          issued_at timestamptz not null,
          line_count bigint not null,
          total_cents bigint not null,
          unique (client_id, id));
        alter table entry add unique (id, client_id);
        create table line (
          id bigserial primary key,
          kind text not null check (kind in ('invoiced', 'credit', 'charge')),
          client_id bigint not null,
          entry_id bigint not null,
          invoice_id bigint,
          worked_on date not null,
          project_name text not null,
          category_name text not null,
          minutes bigint not null,
          billed_minutes bigint not null,
          rate_cents bigint not null,
          amount_cents bigint not null,
          check ((kind = 'invoiced') = (invoice_id is not null)),
          foreign key (entry_id, client_id) references entry (id, client_id),
          foreign key (client_id, invoice_id) references invoice (client_id, id));
        create unique index charged_once_and_credited_once on line (entry_id, (kind = 'credit'));
        create index line_by_invoice on line (invoice_id)
        """,
    ),
    db_rules.on_update("invoice_is_final", "invoice", "false"),
    db_rules.on_delete("invoice_is_kept", "invoice", "false"),
    db_rules.on_update("line_is_final", "line", "false"),
    db_rules.on_delete("line_is_kept", "line", "false"),

    // The count stops a line from being added later, even one that costs nothing.
    db_rules.always(
      "invoice_adds_up",
      "invoice",
      """
        line_count = (select count(*) from line where invoice_id = invoice.id)
          and total_cents = (select sum(amount_cents) from line where invoice_id = invoice.id)
        """,
    ),

    // Dropped below, for entry_matches_its_lines.
    db_rules.always(
      "entry_agrees_with_ledger",
      "entry",
      """
        (select coalesce(sum(minutes), 0) from line where entry_id = entry.id)
            = (case when status = 'billed' then minutes else 0 end)
          and (select coalesce(sum(amount_cents), 0) from line where entry_id = entry.id)
            = (case when status = 'billed' then amount_cents else 0 end)
        """,
    ),

    // A replacement ties some old entries to their new ones, and to the corrections for both.
    db.step(
      "create_refiling",
      """
        create table refiling (
          id bigserial primary key,
          kind text not null,
          reason text not null,
          account_id bigint not null references account,
          made_at timestamptz not null,
          minutes bigint not null,
          credited_cents bigint not null,
          charged_cents bigint not null);
        create table replacement (
          id bigserial primary key,
          refiling_id bigint not null references refiling);
        create index replacement_by_refiling on replacement (refiling_id);
        alter table entry
          add made_in bigint references replacement,
          add replaced_in bigint references replacement,
          add check ((status = 'replaced') = (replaced_in is not null));
        create index entry_by_made_in on entry (made_in);
        create index entry_by_replaced_in on entry (replaced_in);
        alter table line
          add replacement_id bigint references replacement,
          add issued_at timestamptz,
          add corrects_invoice_id bigint,
          add check ((kind = 'invoiced') = (replacement_id is null)),
          add check ((kind = 'invoiced') = (issued_at is null)),
          add foreign key (client_id, corrects_invoice_id) references invoice (client_id, id);
        create index line_by_replacement on line (replacement_id);
        create index line_by_client on line (client_id, id)
        """,
    ),
    db_rules.always(
      "replacement_keeps_minutes",
      "replacement",
      """
        (select sum(minutes) from entry where made_in = replacement.id)
          = (select sum(minutes) from entry where replaced_in = replacement.id)
        """,
    ),
    db_rules.always(
      "corrections_are_paired",
      "replacement",
      """
        (select coalesce(sum(minutes), 0) from line where replacement_id = replacement.id) = 0
        """,
    ),
    db.step("add_merged_into", "alter table project add merged_into_id bigint references project"),
    db_rules.always(
      "merged_project_is_empty",
      "project",
      """
        merged_into_id is null
          or not exists (
            select from entry where project_id = project.id and status in ('open', 'billed'))
        """,
    ),
    db.step(
      "add_involved_clients",
      "alter table entry add involved_client_ids bigint[] not null default array[]::bigint[]",
    ),

    // Dropped below, for entry_keeps_work_and_terms.
    db_rules.on_update(
      "entry_keeps_its_work",
      "entry",
      """
        (new.category_id, new.worked_on, new.minutes, new.amount_cents)
            = (old.category_id, old.worked_on, old.minutes, old.amount_cents)
          and (new.client_id, new.project_id) = (old.client_id, old.project_id)
          and (old.status = 'open'
            or (old.status = 'billed' and new.status in ('billed', 'replaced')))
        """,
    ),
    db_rules.on_delete("entry_is_kept", "entry", "false"),

    // Whoever changes the books locks this one row.
    db.step(
      "create_turn",
      "create table turn (id bigint primary key); insert into turn values (1)",
    ),

    // The next two rules each take over from one above, and ask for all that it did and more. A
    // second rule on the same rows would slow a large merge.

    // Dropped below, and added again as entry_keeps_work_and_terms_2.
    db_rules.on_update(
      "entry_keeps_work_and_terms",
      "entry",
      """
        (new.id, new.client_id, new.project_id, new.category_id, new.worked_on, new.minutes)
            = (old.id, old.client_id, old.project_id, old.category_id, old.worked_on, old.minutes)
          and (new.rate_cents, new.increment_minutes, new.rounding)
            = (old.rate_cents, old.increment_minutes, old.rounding)
          and (new.billed_minutes, new.amount_cents) = (old.billed_minutes, old.amount_cents)
          and coalesce(new.made_in, 0) = coalesce(old.made_in, 0)
          and new.involved_client_ids = old.involved_client_ids
          and (old.status = 'open'
            or (old.status = 'billed' and new.status in ('billed', 'replaced')))
        """,
    ),
    db_rules.drop("entry_keeps_its_work"),

    // A billed entry has a line that charges for it, and any other has a credit for each charge.
    // Each has the entry's figures, which a credit negates, and the two have the same names and
    // invoice. A correction is in the replacement that made its entry, or that ended it.
    db_rules.always(
      "entry_matches_its_lines",
      "entry",
      """
        (select
          count(*) filter (where kind <> 'credit') - count(*) filter (where kind = 'credit')
              = (case when entry.status = 'billed' then 1 else 0 end)
            and count(*) = count(*) filter (
              where (line.worked_on, line.rate_cents) = (entry.worked_on, entry.rate_cents)
                and case when kind = 'credit' then
                  (-line.minutes, -line.billed_minutes, -line.amount_cents, replacement_id)
                    = (entry.minutes, entry.billed_minutes, entry.amount_cents, entry.replaced_in)
                else
                  (line.minutes, line.billed_minutes, line.amount_cents)
                      = (entry.minutes, entry.billed_minutes, entry.amount_cents)
                    and (kind = 'invoiced' or replacement_id = entry.made_in)
                    and corrects_invoice_id is null
                end)
            and (count(*) < 2
              or (min(project_name), min(category_name)) = (max(project_name), max(category_name))
                and coalesce(max(invoice_id), 0) = coalesce(max(corrects_invoice_id), 0))
          from line where entry_id = entry.id)
        """,
    ),
    db_rules.drop("entry_agrees_with_ledger"),

    // A category's own `rate_cents` is now its first rate, and these are its others. An older build
    // would price every day's work on the first, so it mustn't start.
    db.step(
      "create_rate",
      """
        create table rate (
          category_id bigint not null references category,
          starts_on date not null,
          rate_cents bigint not null,
          primary key (category_id, starts_on))
        """,
    ).block_rollback(),

    // The clients who may read a refiling's reason. It's null until that has been decided.
    db.step("add_reason_readers", "alter table refiling add reason_reader_ids bigint[]")
      .ignorable(),

    // Dropped below.
    db.step(
      "index_crossed_entries",
      """
        create index concurrently if not exists entry_that_crossed on entry (id)
        where cardinality(involved_client_ids) > 1
        """,
    ),

    // Works out each entry's sides again, from the earliest refiling on. A crossing's entries get
    // those of the whole request, and any other's those of their own replacement. The rule that
    // forbids this change is lifted for the one step.
    db_rules.drop("entry_keeps_work_and_terms"),
    db.step(
      "retrace_involved_clients",
      """
        do $$
        declare
          steps bigint[];
        begin
          for steps in
            select array_agg(id) from replacement group by refiling_id order by refiling_id
          loop
            with touched as (
              select replaced_in as step, client_id, involved_client_ids || client_id as ids
              from entry where replaced_in = any(steps)
              union all
              select made_in, client_id, array[client_id] from entry where made_in = any(steps)
            ), traced as (
              select step,
                case when (select count(distinct client_id) > 1 from touched)
                  then array(select distinct unnest(ids) from touched)
                  else array_agg(distinct involved_id)
                end as ids
              from touched, unnest(ids) involved_id group by step
            )
            update entry set involved_client_ids = ids from traced
            where made_in = any(steps) and made_in = step
              and not (involved_client_ids @> ids and involved_client_ids <@ ids);
          end loop;
        end $$
        """,
    ).block_rollback(),

    // An entry's work, price and sides never change, and its status only goes forward.
    db_rules.on_update(
      "entry_keeps_work_and_terms_2",
      "entry",
      """
        (new.id, new.client_id, new.project_id, new.category_id, new.worked_on, new.minutes)
            = (old.id, old.client_id, old.project_id, old.category_id, old.worked_on, old.minutes)
          and (new.rate_cents, new.increment_minutes, new.rounding)
            = (old.rate_cents, old.increment_minutes, old.rounding)
          and (new.billed_minutes, new.amount_cents) = (old.billed_minutes, old.amount_cents)
          and coalesce(new.made_in, 0) = coalesce(old.made_in, 0)
          and new.involved_client_ids = old.involved_client_ids
          and (old.status = 'open'
            or (old.status = 'billed' and new.status in ('billed', 'replaced')))
        """,
    ),

    // A crossing's sides, as sides.stet describes them. Other refilings have none.
    db.step(
      "add_refiling_sides",
      """
        alter table refiling add side_ids bigint[] not null default array[]::bigint[];
        update refiling set side_ids = crossed.involved_client_ids from (
          select distinct on (refiling_id) refiling_id, made.involved_client_ids
          from replacement
            join entry made on made.made_in = replacement.id
            join entry ended on ended.replaced_in = replacement.id
          where made.client_id <> ended.client_id
        ) crossed where refiling.id = crossed.refiling_id;
        create index refiling_that_crossed on refiling (id) where cardinality(side_ids) > 0
        """,
    ).block_rollback(),

    // Each reason that clients could read is screened again at the start. An older build would show
    // them those of crossings.
    db.step(
      "unscreen_shown_reasons",
      """
        alter table refiling add reason_was_shown boolean not null default false;
        update refiling set reason_was_shown = true, reason_reader_ids = null
        where cardinality(reason_reader_ids) > 0
        """,
    ).block_rollback(),

    // No query uses it, since crossings are found by refiling_that_crossed.
    db.step("drop_crossed_entries_index", "drop index concurrently if exists entry_that_crossed")
      .ignorable(),
  ]
}
