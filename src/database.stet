// The database. The steps below are its history, and some undo earlier ones, so this comment says
// what it is today. Keep it true when you add a step.
//
// ## Tables
// Each is made by the step create_NAME, unless another is given in brackets, as are the steps that
// have added to it.
// - account: a name, a role and a token's hash.
// - labeling_rule: one row, with the minimum age.
// - cask_type: a type's name, and the days that a finish in it takes.
// - vessel: a code, and its material and cask type as they are now. It names its last amendment
//   and seasoning, and the last seasoning that a correction replaced [add_vessel_last_amendment,
//   add_vessel_last_seasoning, add_vessel_last_replaced_seasoning].
// - movement: a kind and a date, who recorded and voided it, and its last amendment
//   [void_movements, add_movement_last_amendment].
// - entry: one vessel's part in a movement, with the lot and balance that it left, and whether it's
//   void [create_movement, void_movements]. Tracing reads it by the index pour_in_order
//   [index_pours_that_count].
// - seasoning: a cask's type before and after, and the movement and the vessel's amendment that it
//   came after, with 0 for none. spells.stet explains those. It also names its own last amendment
//   [add_seasoning_last_amendment].
// - amendment: what a vessel, a seasoning's type or a movement's date was and became, by whom and
//   why [add_amendment_earlier_cask_types, add_amendment_seasoning].
// - recipe, recipe_source and recipe_move: a label, its vessels and its plan [create_recipe,
//   add_recipe_rest_days, create_recipe_move].
// The server library also has tables, such as the one that keeps replies for retries.
//
// ## Rules in force
// These are besides the keys and checks in each `create table`. Each is in the step of the same
// name, unless another is given in brackets.
//
// Entries and movements:
// - entry_follows_the_last: a new entry's lot and balance follow from its vessel's last.
// - entry_is_in_date_order: it isn't dated before that one.
// - movement_is_whole: a movement has the entries for its kind, pours what it draws, and is voided
//   whole.
// - entry_is_only_voided_if_last, entry_stays_on_record: an entry is never deleted, and only
//   changes by being voided, latest first.
// - voided_entry_has_its_cask_type [voided_entry_has_its_pours_cask_type]: a void only puts whisky
//   back in a cask that has the type that it was poured in under.
// - date_is_only_amended: a movement's date only changes as a new amendment says.
// - amended_date_is_in_order: it stays within the dates of its vessels' other movements.
//
// Vessels and seasonings:
// - used_vessel_only_changes_on_record: a used vessel's material and cask type only change as a
//   new amendment or seasoning says, or to match its last seasoning once that's amended.
// - seasoned_cask_is_empty [keep_seasonings_in_order]: a new seasoning is of an empty cask, and is
//   placed after its latest movement and no earlier than its last seasoning.
// - seasoning_is_applied: the cask names a new seasoning as its last.
// - seasoning_is_only_amended, seasoning_stays_on_record: a seasoning is never deleted, and only
//   its types change, as a new amendment says.
//
// Amendments and accounts:
// - amendment_is_applied_whole: all that a new amendment is about changes along with it.
// - amendment_is_final, amendment_stays_on_record: an amendment is never changed or deleted.
// - admin_has_no_stored_token: account 1 has no token but ADMIN_TOKEN.
import server/db
import server/db_rules
import server/idempotency_sql

pub type Migrations {}

// At startup the server runs any of these that it hasn't run before. To change a table, add a step
// at the end, and never edit one that has run.
pub Migrations is db.Schema {
  steps = [
    db.app_id("11ec627fa402105d"),
    idempotency_sql.create_table,
    db.step(
      "create_account",
      """
        create table account (
          id bigserial primary key,
          name text not null,
          role text not null,
          token_hash bytea unique);
        insert into account (name, role) values ('admin', 'manager')
        """,
    ),
    db.step(
      "create_cask_type",
      """
        create table cask_type (
          name text primary key,
          finish_days bigint not null check (finish_days > 0))
        """,
    ),
    db.step(
      "create_vessel",
      """
        create table vessel (
          code text primary key,
          material text not null check (material in ('wood', 'steel', 'glass')),
          cask_type text references cask_type,
          check ((material = 'wood') = (cask_type is not null)));
        create unique index vessel_by_any_case on vessel (lower(code))
        """,
    ),
    db.step(
      "create_movement",
      """
        create table movement (
          id bigserial primary key,
          kind text not null,
          date date not null,
          note text,
          recorded_by bigint not null references account,
          recorded_at timestamptz not null default now());
        create table entry (
          movement_id bigint not null references movement,
          vessel text not null references vessel,
          lot bigint not null,
          is_pour boolean not null,
          litres numeric(18, 3) not null check (litres >= 0),
          written_off numeric(18, 3) not null check (written_off >= 0),
          balance numeric(18, 3) not null check (balance >= 0),
          primary key (movement_id, vessel));
        create index entry_by_vessel on entry (vessel, movement_id)
        """,
    ),
    db.step(
      "create_labeling_rule",
      """
        create table labeling_rule (
          is_only_row boolean primary key default true check (is_only_row),
          minimum_age bigint not null check (minimum_age >= 3));
        insert into labeling_rule (minimum_age) values (3)
        """,
    ),

    // Replaced by index_pours_in_order.
    db.step("index_pours", "create index pour_by_lot on entry (vessel, lot) where is_pour"),

    db.step(
      "create_recipe",
      """
        create table recipe (
          id bigserial primary key,
          name text not null,
          bottling_on date not null,
          age bigint check (age > 0),
          final_cask text references cask_type,
          proposed_by bigint not null references account);
        create table recipe_source (
          recipe_id bigint not null references recipe on delete cascade,
          vessel text not null references vessel,
          litres numeric(18, 3) not null check (litres > 0),
          primary key (recipe_id, vessel))
        """,
    ),
    db.step(
      "void_movements",
      """
        alter table movement add column voided_by bigint references account;
        alter table entry add column is_void boolean not null default false
        """,
    ),

    // These are on each insert and update, because `always` would read a vessel's whole history at
    // every write. Together they keep each entry that counts following from the one before it.
    db_rules.on_insert(
      "entry_follows_the_last",
      "entry",
      """
        not new.is_void
          and case when new.is_pour then new.litres > 0 and new.written_off = 0
            else new.written_off = 0 or new.balance = 0 end
          and coalesce(
            (select prior.movement_id < new.movement_id
                and case when new.is_pour then
                  new.balance = prior.balance + new.litres
                    and new.lot = prior.lot + (prior.balance = 0)::int
                else
                  prior.balance > 0 and new.lot = prior.lot
                    and new.balance = prior.balance - new.litres - new.written_off
                end
              from entry prior
              where prior.vessel = new.vessel and prior.movement_id <> new.movement_id
                and not prior.is_void
              order by prior.movement_id desc limit 1),
            new.is_pour and new.lot = 1 and new.balance = new.litres)
        """,
    ),

    // As part of that rule, this would make the writers of all vessels take turns.
    db.step(
      "entry_is_in_date_order",
      """
        create function check_entry_date() returns trigger language plpgsql as $$
        begin
          if (select date from movement where id = new.movement_id) < (
            select date from movement where id = (
              select max(movement_id) from entry
              where vessel = new.vessel and movement_id < new.movement_id and not is_void))
          then
            raise 'it broke the rule entry_is_in_date_order';
          end if;
          return null;
        end $$;
        create constraint trigger entry_is_in_date_order after insert on entry
          initially deferred for each row execute function check_entry_date()
        """,
    ),
    db_rules.on_update(
      "entry_is_only_voided_if_last",
      "entry",
      """
        new.is_void
          and new.movement_id = old.movement_id and new.vessel = old.vessel and new.lot = old.lot
          and new.is_pour = old.is_pour and new.litres = old.litres
          and new.written_off = old.written_off and new.balance = old.balance
          and not exists (
            select 1 from entry later
            where later.vessel = new.vessel and later.movement_id > new.movement_id
              and not later.is_void)
        """,
    ),
    db_rules.on_delete("entry_stays_on_record", "entry", "false"),

    // Replaced by date_is_only_amended.
    db_rules.on_update("movement_keeps_its_date", "movement", "new.date = old.date"),

    // Tracing takes a pour that has no draws for new spirit, and can't see a draw that's missing.
    db_rules.always(
      "movement_is_whole",
      "movement",
      """
        (select bool_and(is_void = (movement.voided_by is not null))
            and count(*) filter (where is_pour) = (movement.kind <> 'withdrawal')::int
            and case when movement.kind in ('filling', 'withdrawal') then count(*) = 1
              else sum(case when is_pour then litres else -litres end) = 0 end
          from entry where entry.movement_id = movement.id)
        """,
    ),

    // Replaced. The rule is now used_vessel_only_changes_on_record.
    db_rules.on_update(
      "used_vessel_is_fixed",
      "vessel",
      """
        (new.material = old.material and new.cask_type is not distinct from old.cask_type)
          or not exists (select 1 from entry where entry.vessel = new.code and not is_void)
        """,
    ),

    // The first manager's token is the setting ADMIN_TOKEN, and a stored one would outlast that.
    db.step(
      "admin_has_no_stored_token",
      """
        update account set token_hash = null where id = 1;
        alter table account add constraint admin_has_no_stored_token
          check (id <> 1 or token_hash is null)
        """,
    ),

    // Replaced by index_pours_that_count.
    db.step(
      "index_pours_in_order",
      """
        create index pour_in_order on entry (vessel, lot, movement_id) where is_pour;
        drop index pour_by_lot
        """,
    ),

    db.step(
      "create_amendment",
      """
        create table amendment (
          id bigserial primary key,
          vessel text references vessel,
          was_material text,
          was_cask_type text,
          now_material text,
          now_cask_type text,
          movement_id bigint references movement,
          was_date date,
          now_date date,
          reason text not null check (reason <> ''),
          amended_by bigint not null references account,
          amended_at timestamptz not null default now(),
          check (num_nonnulls(vessel, movement_id) = 1))
        """,
    ),
    db_rules.on_update("amendment_is_final", "amendment", "false"),
    db_rules.on_delete("amendment_stays_on_record", "amendment", "false"),

    // A record names its last amendment, and only moves on to a later one. So an old amendment
    // can't excuse a second change.
    db.step(
      "add_vessel_last_amendment",
      "alter table vessel add column last_amendment bigint references amendment",
    ),
    db.step(
      "add_movement_last_amendment",
      "alter table movement add column last_amendment bigint references amendment",
    ),

    // Replaced by amendment_is_applied_whole.
    db_rules.on_insert(
      "amendment_is_applied",
      "amendment",
      """
        exists (select 1 from vessel where code = new.vessel and last_amendment = new.id)
          or exists (select 1 from movement where id = new.movement_id and last_amendment = new.id)
        """,
    ),

    // Replaced. The rule is now used_vessel_only_changes_on_record.
    db_rules.on_update(
      "used_vessel_is_only_amended",
      "vessel",
      """
        case when new.last_amendment is not distinct from old.last_amendment then
          (new.material = old.material and new.cask_type is not distinct from old.cask_type)
            or not exists (select 1 from entry where entry.vessel = new.code and not is_void)
        else
          new.last_amendment > coalesce(old.last_amendment, 0) and exists (
            select 1 from amendment where id = new.last_amendment and amendment.vessel = new.code
              and was_material = old.material and was_cask_type is not distinct from old.cask_type
              and now_material = new.material and now_cask_type is not distinct from new.cask_type)
        end
        """,
    ),

    db_rules.drop("used_vessel_is_fixed"),
    db_rules.on_update(
      "date_is_only_amended",
      "movement",
      """
        case when new.last_amendment is not distinct from old.last_amendment then
          new.date = old.date
        else
          new.last_amendment > coalesce(old.last_amendment, 0) and exists (
            select 1 from amendment where id = new.last_amendment and movement_id = new.id
              and was_date = old.date and now_date = new.date)
        end
        """,
    ),

    // This is a plain trigger for the same reason as entry_is_in_date_order.
    db.step(
      "amended_date_is_in_order",
      """
        create function check_amended_date() returns trigger language plpgsql as $$
        begin
          if exists (
            select 1 from entry own
            where own.movement_id = new.id and not own.is_void and (
              new.date < (select date from movement where id = (
                select max(movement_id) from entry
                where vessel = own.vessel and movement_id < new.id and not is_void))
              or new.date > (select date from movement where id = (
                select min(movement_id) from entry
                where vessel = own.vessel and movement_id > new.id and not is_void))))
          then
            raise 'it broke the rule amended_date_is_in_order';
          end if;
          return null;
        end $$;
        create constraint trigger amended_date_is_in_order after update on movement
          initially deferred for each row when (new.date <> old.date)
          execute function check_amended_date()
        """,
    ),
    db_rules.drop("movement_keeps_its_date"),
    db.step(
      "add_recipe_rest_days",
      "alter table recipe add column rest_days bigint not null default 0 check (rest_days >= 0)",
    ),
    db.step(
      "create_recipe_move",
      """
        create table recipe_move (
          recipe_id bigint not null references recipe on delete cascade,
          position bigint not null,
          date date not null,
          material text not null check (material in ('wood', 'steel', 'glass')),
          cask_type text references cask_type,
          sources text[] check (cardinality(sources) > 0),
          check ((material = 'wood') = (cask_type is not null)),
          primary key (recipe_id, position))
        """,
    ),

    // There's no rolling back, since an older build would give a cask's new type to all the whisky
    // that it has ever held.
    db.step(
      "create_seasoning",
      """
        create table seasoning (
          id bigserial primary key,
          vessel text not null references vessel,
          after_movement bigint not null,
          after_amendment bigint not null,
          was_cask_type text not null references cask_type,
          now_cask_type text not null references cask_type,
          recorded_by bigint not null references account,
          recorded_at timestamptz not null default now());
        create index seasoning_in_order on seasoning (vessel, after_amendment, after_movement, id)
        """,
    ).block_rollback(),

    // Replaced by seasoning_is_only_amended.
    db_rules.on_update("seasoning_is_final", "seasoning", "false"),

    db_rules.on_delete("seasoning_stays_on_record", "seasoning", "false"),
    db.step(
      "add_vessel_last_seasoning",
      "alter table vessel add column last_seasoning bigint references seasoning",
    ),
    db_rules.on_insert(
      "seasoning_is_applied",
      "seasoning",
      "exists (select 1 from vessel where code = new.vessel and last_seasoning = new.id)",
    ),

    // This and voided_entry_has_its_cask_type are plain triggers, since a rule that reads the
    // entries slows each write of one. The trigger is in force, but keep_seasonings_in_order
    // replaces its function.
    db.step(
      "seasoned_cask_is_empty",
      """
        create function check_seasoned_cask() returns trigger language plpgsql as $$
        begin
          if not coalesce(
            (select balance = 0 and movement_id = new.after_movement from entry
              where vessel = new.vessel and not is_void order by movement_id desc limit 1),
            new.after_movement = 0)
          then
            raise 'it broke the rule seasoned_cask_is_empty';
          end if;
          return null;
        end $$;
        create constraint trigger seasoned_cask_is_empty after insert on seasoning
          initially deferred for each row execute function check_seasoned_cask()
        """,
    ),

    // Replaced by used_vessel_only_changes_on_record.
    db_rules.on_update(
      "used_vessel_is_only_amended_or_seasoned",
      "vessel",
      """
        case when new.last_seasoning is distinct from old.last_seasoning then
          new.last_seasoning > coalesce(old.last_seasoning, 0)
            and new.last_amendment is not distinct from old.last_amendment
            and exists (
              select 1 from seasoning where id = new.last_seasoning and seasoning.vessel = new.code
                and after_amendment = coalesce(new.last_amendment, 0)
                and was_cask_type = old.cask_type and now_cask_type = new.cask_type)
        when new.last_amendment is distinct from old.last_amendment then
          new.last_amendment > coalesce(old.last_amendment, 0) and exists (
            select 1 from amendment where id = new.last_amendment and amendment.vessel = new.code
              and was_material = old.material and was_cask_type is not distinct from old.cask_type
              and now_material = new.material and now_cask_type is not distinct from new.cask_type)
        else
          (new.material = old.material and new.cask_type is not distinct from old.cask_type)
            or not exists (select 1 from entry where entry.vessel = new.code and not is_void)
        end
        """,
    ),

    db_rules.drop("used_vessel_is_only_amended"),

    // The trigger is in force, but voided_entry_has_its_pours_cask_type replaces its function.
    db.step(
      "voided_entry_has_its_cask_type",
      """
        create function check_voided_entry() returns trigger language plpgsql as $$
        begin
          if (select cask_type <> (
              select was_cask_type from seasoning
              where seasoning.vessel = code and after_movement >= new.movement_id
                and after_amendment = coalesce(last_amendment, 0)
              order by after_movement, id limit 1)
            from vessel where code = new.vessel)
          then
            raise 'it broke the rule voided_entry_has_its_cask_type';
          end if;
          return null;
        end $$;
        create constraint trigger voided_entry_has_its_cask_type after update on entry
          initially deferred for each row execute function check_voided_entry()
        """,
    ),

    db.step(
      "add_amendment_earlier_cask_types",
      "alter table amendment add column earlier_cask_types text[] not null default '\{}'",
    ),

    // Correcting an unused vessel replaces its seasonings up to this one. Older builds kept no
    // record of that, but it shows wherever a seasoning's type isn't the one that came next.
    db.step(
      "add_vessel_last_replaced_seasoning",
      "alter table vessel add column last_replaced_seasoning bigint not null default 0",
    ),
    db.step(
      "find_replaced_seasonings",
      """
        update vessel set last_replaced_seasoning = replaced.id
        from (
          select code, max(id) as id from (
            select code, id, now_cask_type,
              lead(was_cask_type, 1, cask_type) over (partition by code order by id) as next_type
            from seasoning join vessel on code = seasoning.vessel
            where after_amendment = coalesce(last_amendment, 0)) followed
          where now_cask_type is distinct from next_type group by code) replaced
        where replaced.code = vessel.code
        """,
    ),

    // This places each seasoning no earlier than its cask's last one, even if it follows some
    // voids. So the first after a pour is the one that ended that pour's spell.
    db_rules.drop("seasoning_is_final"),
    db.step(
      "keep_seasonings_in_order",
      """
        update seasoning set after_movement = placed.after_movement
        from (
          select id, max(after_movement) over (partition by vessel order by id) as after_movement
          from seasoning) placed
        where placed.id = seasoning.id and placed.after_movement > seasoning.after_movement;
        create or replace function check_seasoned_cask() returns trigger language plpgsql as $$
        declare
          latest entry;
        begin
          select * into latest from entry
            where vessel = new.vessel and not is_void order by movement_id desc limit 1;
          if latest.balance > 0 or new.after_movement <> greatest(0, latest.movement_id, (
            select max(after_movement) from seasoning
            where vessel = new.vessel and after_amendment = new.after_amendment and id < new.id))
          then
            raise 'it broke the rule seasoned_cask_is_empty';
          end if;
          return null;
        end $$
        """,
    ),

    // A seasoning's amendment corrects the spell between `began_by` and `ended_by`. Either may be
    // null, and `seasoning_id` is the one that the request named. An older build would let it be
    // overwritten with one type for all the cask's whisky.
    db.step(
      "add_amendment_seasoning",
      """
        alter table amendment
          add column seasoning_id bigint references seasoning,
          add column began_by bigint references seasoning,
          add column ended_by bigint references seasoning
        """,
    ).block_rollback(),
    db.step(
      "add_seasoning_last_amendment",
      "alter table seasoning add column last_amendment bigint references amendment",
    ),
    db_rules.on_update(
      "seasoning_is_only_amended",
      "seasoning",
      """
        new.id = old.id and new.vessel = old.vessel
          and new.after_movement = old.after_movement and new.after_amendment = old.after_amendment
          and new.recorded_by = old.recorded_by and new.recorded_at = old.recorded_at
          and new.last_amendment > coalesce(old.last_amendment, 0)
          and exists (
            select 1 from amendment where id = new.last_amendment and amendment.vessel = new.vessel
              and case when ended_by = new.id then
                was_cask_type = old.was_cask_type and now_cask_type = new.was_cask_type
                  and new.now_cask_type = old.now_cask_type
              when began_by = new.id then
                was_cask_type = old.now_cask_type and now_cask_type = new.now_cask_type
                  and new.was_cask_type = old.was_cask_type
              else false end)
        """,
    ),
    db_rules.on_insert(
      "amendment_is_applied_whole",
      "amendment",
      """
        case when new.seasoning_id is null then
          exists (select 1 from vessel where code = new.vessel and last_amendment = new.id)
            or exists (select 1 from movement where id = new.movement_id and last_amendment = new.id)
        else
          new.seasoning_id in (new.began_by, new.ended_by)
            and (new.began_by is null
              or exists (select 1 from seasoning where id = new.began_by and last_amendment = new.id))
            and (exists (select 1 from seasoning where id = new.ended_by and last_amendment = new.id)
              or (new.ended_by is null and exists (
                select 1 from vessel where code = new.vessel and last_seasoning = new.began_by
                  and cask_type = new.now_cask_type)))
        end
        """,
    ),
    db_rules.drop("amendment_is_applied"),
    db_rules.on_update(
      "used_vessel_only_changes_on_record",
      "vessel",
      """
        case when new.last_seasoning is distinct from old.last_seasoning then
          new.last_seasoning > coalesce(old.last_seasoning, 0)
            and new.last_amendment is not distinct from old.last_amendment
            and exists (
              select 1 from seasoning where id = new.last_seasoning and seasoning.vessel = new.code
                and after_amendment = coalesce(new.last_amendment, 0)
                and was_cask_type = old.cask_type and now_cask_type = new.cask_type)
        when new.last_amendment is distinct from old.last_amendment then
          new.last_amendment > coalesce(old.last_amendment, 0) and exists (
            select 1 from amendment where id = new.last_amendment and amendment.vessel = new.code
              and was_material = old.material and was_cask_type is not distinct from old.cask_type
              and now_material = new.material and now_cask_type is not distinct from new.cask_type)
        else
          (new.material = old.material and new.cask_type is not distinct from old.cask_type)
            or not exists (select 1 from entry where entry.vessel = new.code and not is_void)
            or exists (
              select 1 from seasoning where id = new.last_seasoning
                and id > old.last_replaced_seasoning
                and after_amendment = coalesce(new.last_amendment, 0)
                and now_cask_type = new.cask_type)
        end
        """,
    ),
    db_rules.drop("used_vessel_is_only_amended_or_seasoned"),

    // Whisky can be poured in on one side of a seasoning and drawn on the other, so it's the pour
    // that has its type.
    db.step(
      "voided_entry_has_its_pours_cask_type",
      """
        create or replace function check_voided_entry() returns trigger language plpgsql as $$
        begin
          if (select cask_type <> (
              select was_cask_type from seasoning
              where seasoning.vessel = code and after_amendment = coalesce(vessel.last_amendment, 0)
                and after_movement >= (
                  select max(movement_id) from entry
                  where vessel = new.vessel and lot = new.lot and is_pour and not is_void)
              order by after_movement, id limit 1)
            from vessel where code = new.vessel)
          then
            raise 'it broke the rule voided_entry_has_its_cask_type';
          end if;
          return null;
        end $$
        """,
    ),

    // Tracing would step over a lot's voided pours again for each draw from it.
    db.step(
      "index_pours_that_count",
      """
        drop index pour_in_order;
        create index pour_in_order on entry (vessel, lot, movement_id) where is_pour and not is_void
        """,
    ),
  ]
}
