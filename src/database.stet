// The tables.
import server/db
import server/idempotency_sql

pub type Migrations {}

// At startup the server runs any of these that it hasn't run before. To change a table, add a step
// at the end, and never edit one that has run.
pub Migrations is db.Schema {
  steps = [
    db.app_id("11ec627fa402105d"),
    idempotency_sql.create_table,
    db.step(
      "create_account",
      """
        create table account (
          id bigserial primary key,
          name text not null,
          role text not null,
          token_hash bytea unique);
        insert into account (name, role) values ('admin', 'manager')
        """,
    ),
    db.step(
      "create_cask_type",
      """
        create table cask_type (
          name text primary key,
          finish_days bigint not null check (finish_days > 0))
        """,
    ),
    db.step(
      "create_vessel",
      """
        create table vessel (
          code text primary key,
          material text not null check (material in ('wood', 'steel', 'glass')),
          cask_type text references cask_type,
          check ((material = 'wood') = (cask_type is not null)));
        create unique index vessel_by_any_case on vessel (lower(code))
        """,
    ),
    db.step(
      "create_movement",
      """
        create table movement (
          id bigserial primary key,
          kind text not null,
          date date not null,
          note text,
          recorded_by bigint not null references account,
          recorded_at timestamptz not null default now());
        create table entry (
          movement_id bigint not null references movement,
          vessel text not null references vessel,
          lot bigint not null,
          is_pour boolean not null,
          litres numeric(18, 3) not null check (litres >= 0),
          written_off numeric(18, 3) not null check (written_off >= 0),
          balance numeric(18, 3) not null check (balance >= 0),
          primary key (movement_id, vessel));
        create index entry_by_vessel on entry (vessel, movement_id)
        """,
    ),
    db.step(
      "create_labeling_rule",
      """
        create table labeling_rule (
          is_only_row boolean primary key default true check (is_only_row),
          minimum_age bigint not null check (minimum_age >= 3));
        insert into labeling_rule (minimum_age) values (3)
        """,
    ),
    db.step("index_pours", "create index pour_by_lot on entry (vessel, lot) where is_pour"),
    db.step(
      "create_recipe",
      """
        create table recipe (
          id bigserial primary key,
          name text not null,
          bottling_on date not null,
          age bigint check (age > 0),
          final_cask text references cask_type,
          proposed_by bigint not null references account);
        create table recipe_source (
          recipe_id bigint not null references recipe on delete cascade,
          vessel text not null references vessel,
          litres numeric(18, 3) not null check (litres > 0),
          primary key (recipe_id, vessel))
        """,
    ),
    db.step(
      "void_movements",
      """
        alter table movement add column voided_by bigint references account;
        alter table entry add column is_void boolean not null default false
        """,
    ),
  ]
}
