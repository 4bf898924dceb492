// The tables.
import sql
import server/db
import server/idempotency_sql

const sample_network: Sql = embed "sample.sql"

pub type Migrations {}

// At startup the server runs any of these that it hasn't run before. To change a table, add a step
// at the end, and never edit one that has run.
pub Migrations is db.Schema {
  steps = [
    db.app_id("2ea84b0fcdfc2c3d"),
    idempotency_sql.create_table,
    db.step(
      "create_account",
      """
        create table account (
          id bigserial primary key,
          name text not null,
          role text not null check (role in ('traveler', 'operator', 'moderator')),
          token_hash bytea unique);
        insert into account (name, role) values ('admin', 'moderator')
        """,
    ),
    db.step(
      "create_place",
      "create table place (id bigserial primary key, name text not null unique)",
    ),
    db.step(
      "create_link",
      """
        create table link (
          id bigserial primary key,
          name text not null,
          kind text not null check (kind in ('sidewalk', 'ramp', 'elevator')),
          from_place bigint not null references place,
          to_place bigint not null references place check (to_place <> from_place),
          minutes integer not null check (minutes between 1 and 240),
          slope_percent numeric(4, 1) not null check (slope_percent between 0 and 100),
          curb_mm integer not null check (curb_mm between 0 and 100000),
          width_mm integer not null check (width_mm between 0 and 100000))
        """,
    ),
    db.step(
      "add_link_hours",
      """
        alter table link add column hours jsonb not null default '[]'
        """,
    ),
    db.step("add_sample_network", sample_network),
    db.step(
      "create_closure",
      """
        create table closure (
          id bigserial primary key,
          link_id bigint not null references link on delete cascade,
          operator_id bigint not null references account,
          starts_at timestamptz not null,
          ends_at timestamptz check (ends_at > starts_at),
          reason text not null);
        create index closure_by_link on closure (link_id);
        create index closure_by_operator on closure (operator_id, ends_at);
        create index closure_by_end on closure (ends_at)
        """,
    ),
    db.step(
      "create_report",
      """
        create table report (
          id bigserial primary key,
          link_id bigint not null references link on delete cascade,
          reporter_id bigint not null references account,
          note text not null,
          seen_at timestamptz not null,
          unique (link_id, reporter_id));
        create index report_by_sighting on report (seen_at)
        """,
    ),
    db.step(
      "create_all_clear",
      """
        create table all_clear (
          link_id bigint not null references link on delete cascade,
          operator_id bigint not null references account,
          checked_at timestamptz not null,
          primary key (link_id, operator_id))
        """,
    ),
    // A trip has no foreign keys to the network, since it outlasts a link or place that's removed.
    db.step(
      "create_trip",
      """
        create table trip (
          id bigserial primary key,
          traveler_id bigint not null references account,
          name text not null,
          from_place bigint not null,
          departs_at timestamptz not null,
          max_slope_percent numeric(4, 1) not null,
          max_curb_mm integer not null,
          min_width_mm integer not null);
        create index trip_by_traveler on trip (traveler_id, id);
        create table trip_leg (
          trip_id bigint not null references trip on delete cascade,
          link_id bigint not null,
          link_name text not null,
          from_place bigint not null,
          to_place bigint not null,
          starts_at timestamptz not null,
          ends_at timestamptz not null check (ends_at > starts_at),
          primary key (trip_id, starts_at))
        """,
    ),
    db.step(
      "index_legs_by_link",
      """
        create index trip_leg_by_link on trip_leg (link_id, ends_at)
        """,
    ),
    db.step(
      "store_no_admin_token",
      """
        update account set token_hash = null where id = 1;
        alter table account add constraint admin_token_is_a_setting
          check (id <> 1 or token_hash is null)
        """,
    ),
    db.step(
      "add_trip_timing",
      """
        alter table trip
          add column arrives_by timestamptz,
          add column max_minutes integer check (max_minutes between 1 and 1440),
          add constraint deadline_has_max_minutes
            check (arrives_by is null or max_minutes is not null)
        """,
    ),
    // `departs_at` is the saved route's departure, and `not_before` is the one that was asked for.
    db.step(
      "add_trip_start",
      """
        alter table trip
          add column not_before timestamptz,
          add column had_begun boolean not null default false
        """,
    ),
    // It's null for a trip that hadn't begun, and for one that was last replanned before this step.
    db.step("add_trip_kept_way", "alter table trip add column kept_way jsonb"),
  ]
}
