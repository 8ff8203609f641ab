// The tables, where the admin's account is kept, and locks for what isn't one row.
import sql
import server/api_keys_sql
import server/db
import server/db_rules
import server/idempotency_sql
import server/jobs_sql
import server/members_sql
import server/session_sql

pub const accounts: members_sql.Accounts = members_sql.Accounts {}

// Returns a statement that waits for the lock with this name, and keeps it until its transaction
// ends. Such locks belong to the whole database, so the schema's name keeps other apps' apart.
pub fn named_lock(name: Str) -> sql.Statement {
  "select pg_advisory_xact_lock(hashtextextended(current_schema() || {name}, 0))"
}

pub type Migrations {}

// At startup the server runs any of these that it hasn't run before. To change a table, add a step
// at the end, and never edit one that has run.
pub Migrations is db.Schema {
  steps = [
    // Another app has another id, so neither starts on the other's database.
    db.app_id("e9a2a7b840ac20c8"),
    idempotency_sql.create_table,
    members_sql.create_table,
    session_sql.create_table,
    db.step(
      "create_machine",
      """
        create table machine (
          id bigserial primary key,
          name text not null,
          daily bigint not null,
          weekly bigint not null,
          monthly bigint not null,
          time_zone text not null,
          max_silence_seconds bigint not null);
        create unique index machine_by_name on machine (name)
        """,
    ),
    api_keys_sql.create_table,

    // The foreign key on `base` keeps a snapshot on record while any other builds on it.
    db.step(
      "create_snapshot",
      """
        create table snapshot (
          id bigserial primary key,
          machine_id bigint not null references machine,
          name text not null,
          taken_at timestamptz not null,
          base text,
          unique (machine_id, name),
          foreign key (machine_id, base) references snapshot (machine_id, name));
        create index snapshot_by_base on snapshot (machine_id, base)
        """,
    ),
    db.step(
      "retire_machines",
      """
        alter table machine add column retired_at timestamptz;
        drop index machine_by_name;
        create unique index machine_by_name on machine (name) where retired_at is null
        """,
    ),
    jobs_sql.create_calls_table,
    db.step(
      "watch_for_silence",
      """
        alter table machine
          add column added_at timestamptz not null default now(),
          add column last_report_at timestamptz,
          add column alert_at timestamptz,
          add constraint retired_is_unwatched check (retired_at is null or alert_at is null);
        create index machine_by_alert on machine (alert_at, id) where alert_at is not null
        """,
    ),

    // With the unique name and the foreign key, these two keep `history.is_sound` true. Rows that
    // broke it might not read back, and their machine could then neither report nor ask.
    //
    // The first runs once for each insert, since `db_rules.on_insert` doubles the time of the
    // largest report. `execute` plans it each time, as a plan for an empty table would be slow on a
    // full one.
    db.step(
      "base_comes_first",
      """
        create function check_bases() returns trigger language plpgsql as $$
        declare is_broken boolean;
        begin
          execute 'select exists (select 1 from added where added.base is not null and not (
            select base.id < added.id and base.taken_at <= added.taken_at from snapshot base
            where base.machine_id = added.machine_id and base.name = added.base))' into is_broken;
          if is_broken then raise exception 'it broke the rule base_comes_first'; end if;
          return null;
        end $$;
        create trigger base_comes_first after insert on snapshot referencing new table as added
          for each statement execute function check_bases()
        """,
    ).ignorable(),
    db_rules.on_update("snapshot_is_final", "snapshot", "false").ignorable(),

    // A machine in use is watched, for exactly its deadline, unless that deadline has passed.
    db_rules.always(
      "alert_is_at_deadline",
      "machine",
      """
        alert_at is null
          or alert_at = coalesce(last_report_at, added_at) + max_silence_seconds * interval '1 second'
        """,
    ).ignorable(),
    db_rules.on_insert(
      "new_machine_is_watched",
      "machine",
      "exists (select 1 from machine where id = new.id and alert_at is not null)",
    ).ignorable(),
    db_rules.on_update(
      "watch_ends_when_due",
      "machine",
      """
        old.alert_at is null or new.alert_at is not null
          or old.alert_at <= now() or new.retired_at is not null
        """,
    ).ignorable(),
    db_rules.on_update(
      "unwatched_is_overdue",
      "machine",
      """
        new.alert_at is not null or new.retired_at is not null or exists (
          select 1 from machine where id = new.id and (alert_at is not null
            or coalesce(last_report_at, added_at) + max_silence_seconds * interval '1 second' <= now()))
        """,
    ).ignorable(),

    // A retired machine can't come back, get a new policy or have a report saved.
    db_rules.on_update(
      "retirement_is_final",
      "machine",
      """
        old.retired_at is null or (
          (new.retired_at, new.last_report_at, new.daily, new.weekly, new.monthly, new.time_zone,
            new.max_silence_seconds)
          is not distinct from
          (old.retired_at, old.last_report_at, old.daily, old.weekly, old.monthly, old.time_zone,
            old.max_silence_seconds))
        """,
    ).ignorable(),

    // A deadline may pass while a transaction waits for its locks, which now() doesn't show.
    db_rules.on_update(
      "unwatched_is_overdue_at_commit",
      "machine",
      """
        new.alert_at is not null or new.retired_at is not null or exists (
          select 1 from machine where id = new.id and (alert_at is not null
            or coalesce(last_report_at, added_at) + max_silence_seconds * interval '1 second'
              <= clock_timestamp()))
        """,
    ).ignorable(),
    db_rules.drop("unwatched_is_overdue").ignorable(),

    // Postgres expects no rows for a new machine, so it may look up a name by any index that starts
    // with machine_id, and read all of the machine's rows each time. The only one that does is now
    // for statements that say `id > 0`, which is true of every row.
    db.step(
      "index_snapshot_by_name",
      "create unique index concurrently if not exists snapshot_by_name on snapshot (name, machine_id)",
    ).ignorable(),
    db.step(
      "index_incremental_by_base",
      """
        create index concurrently if not exists incremental_by_base on snapshot (base, machine_id)
          where base is not null
        """,
    ).ignorable(),
    db.step(
      "index_snapshot_by_machine",
      """
        create index concurrently if not exists snapshot_by_machine on snapshot (machine_id, id)
          where id > 0
        """,
    ).ignorable(),
    db.step(
      "drop_indexes_by_machine",
      """
        alter table snapshot
          drop constraint snapshot_machine_id_base_fkey,
          drop constraint snapshot_machine_id_name_key;
        drop index snapshot_by_base;
        alter table snapshot add constraint base_is_on_record
          foreign key (base, machine_id) references snapshot (name, machine_id) not valid
        """,
    ).ignorable(),
    db.step(
      "validate_base_is_on_record",
      "alter table snapshot validate constraint base_is_on_record",
    ).ignorable(),

    // A hold outlasts the snapshot that it names, so that's no foreign key. An older build would
    // list held snapshots for deletion, so it mustn't start.
    db.step(
      "create_hold",
      """
        create table hold (
          id bigserial primary key,
          machine_id bigint not null references machine,
          placed_by text not null check (placed_by in ('admin', 'agent')),
          placed_at timestamptz not null default clock_timestamp(),
          reason text not null,
          snapshot text,
          taken_from timestamptz not null,
          taken_before timestamptz,
          check (taken_before is null or (snapshot is null and taken_from < taken_before)));
        create index hold_by_machine on hold (machine_id, id)
        """,
    ).block_rollback(),
    db.step(
      "add_hold_expiry",
      """
        alter table hold add column expires_at timestamptz,
          add constraint expires_after_placing check (expires_at > placed_at)
        """,
    ),
    db_rules.on_update("hold_is_final", "hold", "false").ignorable(),

    // A request ends a watch that fell due while it waited for its locks, which now() doesn't show.
    db_rules.on_update(
      "watch_ends_when_due_at_commit",
      "machine",
      """
        old.alert_at is null or new.alert_at is not null
          or old.alert_at <= clock_timestamp() or new.retired_at is not null
        """,
    ).ignorable(),
    db_rules.drop("watch_ends_when_due").ignorable(),
  ]
}
