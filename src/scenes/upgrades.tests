// Today's server on the rows that older builds saved.
import keys
import sql
import server/db { Schema }
import server/scenarios
import /src/database
import /src/main { run_scene }
import ./helpers {
  amend_date, amend_seasoning, assessment_of, changes_of, contents_of, fill, litres_in, manager,
  season, server_keys, supportable_in, void, with_token,
}

with scenarios
with Keys, keys.KeyChecks = server_keys()

// Each older build had the first so many of src/database.stet's steps. The last of them is named
// here.
table Build                   | step_count: Size {
  before_admin_token_rule     | 17  // used_vessel_is_fixed
  before_plans                | 30  // the drop of movement_keeps_its_date
  before_seasonings           | 32  // create_recipe_move
  // It also had no limit on early dates or on write-offs.
  before_seasoning_amendments | 42  // add_amendment_earlier_cask_types
}

// Starts today's server on a database in which that build had saved these `rows`.
fn with_upgrade_from(build: Build, rows: Sql, scene: fn()) {
  run_scene(database.Migrations.steps[..build.step_count], [rows], scene)
}

test "an upgrade ends any token that was stored for the first manager, and no other" {
  tokens: Sql = """
    insert into account (name, role) values ('other', 'manager');
    update account set token_hash = sha256(name::bytea)
    """

  with_upgrade_from(:before_admin_token_rule, tokens, () => {
    expect with_token("admin", "admin").get("/rules").status() == 401
    expect with_token("other", "other").get("/rules").status() == 200
  })
}

test "a recipe that was saved before plans has none" {
  recipe: Sql = """
    insert into vessel values ('OLD', 'steel', null);
    insert into recipe (name, bottling_on, proposed_by) values ('Old', '2027-06-01', 1);
    insert into recipe_source values (1, 'OLD', 10)
    """

  with_upgrade_from(:before_plans, recipe, () => {
    shown = manager().get("/recipes/1")
    expect shown.json_at("moves") == "[]" and shown.int_at("rest_days") == 0
    _ = fill("2020-01-01", "OLD")
    expect assessment_of(1).json_at("youngest.periods")
      == `[{"vessel":"OLD","material":"steel","from":"2020-01-01","until":"2027-06-01"}]`
  })
}

test "a cask that was emptied before there were seasonings can be re-seasoned" {
  history: Sql = """
    insert into cask_type values ('bourbon', 90), ('sherry', 180);
    insert into vessel values ('OLD', 'wood', 'bourbon'), ('TANK', 'steel', null);
    with added as (insert into movement values (1, 'filling', '2010-01-01', null, 1))
      insert into entry values (1, 'OLD', 1, true, 5, 0, 5);
    with added as (insert into movement values (2, 'transfer', '2020-01-01', null, 1))
      insert into entry values (2, 'OLD', 1, false, 5, 0, 0), (2, 'TANK', 1, true, 5, 0, 5)
    """

  with_upgrade_from(:before_seasonings, history, () => {
    season("OLD", "sherry")
    expect supportable_in(contents_of("TANK")) == (10, "bourbon")
  })
}

test "an upgrade leaves out the seasonings that a correction is seen to have replaced" {
  history: Sql = """
    insert into cask_type values ('bourbon', 90), ('sherry', 180), ('port', 180);
    insert into vessel select code, 'wood', 'bourbon' from unnest(array['A', 'B', 'C', 'D']) code;
    with added as (
      insert into seasoning (vessel, after_movement, after_amendment, was_cask_type, now_cask_type, recorded_by)
      select code, 0, 0, 'bourbon', 'sherry', 1 from vessel returning id, vessel)
    update vessel set cask_type = 'sherry', last_seasoning = added.id from added where code = added.vessel;
    update vessel set cask_type = 'port' where code in ('B', 'C');
    update vessel set material = 'steel', cask_type = null where code = 'D';
    with added as (insert into seasoning values (5, 'C', 0, 0, 'port', 'bourbon', 1))
      update vessel set cask_type = 'bourbon', last_seasoning = 5 where code = 'C'
    """

  with_upgrade_from(:before_seasoning_amendments, history, () => {
    expect ["A", "B", "C", "D"].map(code => changes_of(code).join(", "))
      == ["bourbon to sherry", "", "port to bourbon", ""]
  })
}

test "an upgrade puts a seasoning that followed some voids after the earlier ones" {
  history: Sql = """
    insert into cask_type values ('bourbon', 90), ('sherry', 180), ('port', 180);
    insert into vessel values ('C', 'wood', 'bourbon'), ('T', 'steel', null);
    with added as (insert into movement values (1, 'filling', '2010-01-01', null, 1))
      insert into entry values (1, 'C', 1, true, 5, 0, 5);
    with added as (insert into movement values (2, 'transfer', '2020-01-01', null, 1))
      insert into entry values (2, 'C', 1, false, 5, 0, 0), (2, 'T', 1, true, 5, 0, 5);
    with added as (insert into movement values (3, 'filling', '2021-01-01', null, 1))
      insert into entry values (3, 'C', 2, true, 5, 0, 5);
    with added as (insert into movement values (4, 'withdrawal', '2022-01-01', null, 1))
      insert into entry values (4, 'C', 2, false, 5, 0, 0);
    with added as (insert into seasoning values (1, 'C', 4, 0, 'bourbon', 'port', 1))
      update vessel set cask_type = 'port', last_seasoning = 1 where code = 'C';
    with added as (insert into seasoning values (2, 'C', 4, 0, 'port', 'bourbon', 1))
      update vessel set cask_type = 'bourbon', last_seasoning = 2 where code = 'C';
    with voided as (update movement set voided_by = 1 where id > 2)
      update entry set is_void = true where movement_id > 2;
    with added as (insert into seasoning values (3, 'C', 2, 0, 'bourbon', 'port', 1))
      update vessel set cask_type = 'port', last_seasoning = 3 where code = 'C'
    """

  with_upgrade_from(:before_seasoning_amendments, history, () => {
    expect amend_seasoning(3, "old_cask_type", "sherry").status() == 201
    expect supportable_in(contents_of("T")) == (10, "bourbon")
    expect amend_seasoning(1, "old_cask_type", "port").status() == 201
    expect supportable_in(contents_of("T")) == (10, "port")
  })
}

test "a filling that was saved with a date before 1900 still counts, and can be amended" {
  cask: Sql = """
    insert into cask_type values ('bourbon', 90);
    insert into vessel values ('OLD', 'wood', 'bourbon');
    with added as (insert into movement values (1, 'filling', '0215-01-01', null, 1))
      insert into entry values (1, 'OLD', 1, true, 5, 0, 5)
    """

  with_upgrade_from(:before_seasoning_amendments, cask, () => {
    shown = contents_of("OLD")
    expect supportable_in(shown) == (1812, "bourbon")
    expect shown.text_at("youngest.periods.0.from") == "0215-01-01"

    expect amend_date(1, "2015-01-01").status() == 201
    expect supportable_in(contents_of("OLD")) == (12, "bourbon")
  })
}

test "a large write-off that was saved still counts, and can be amended and voided" {
  history: Sql = """
    insert into vessel values ('OLD', 'steel', null);
    with added as (insert into movement values (1, 'filling', '2010-01-01', null, 1))
      insert into entry values (1, 'OLD', 1, true, 100, 0, 100);
    with added as (insert into movement values (2, 'withdrawal', '2020-01-01', null, 1))
      insert into entry values (2, 'OLD', 1, false, 1, 99, 0)
    """

  with_upgrade_from(:before_seasoning_amendments, history, () => {
    expect litres_in("OLD") == "0.000" and amend_date(2, "2021-01-01").status() == 201
    expect void(2).status() == 204 and litres_in("OLD") == "100.000"
  })
}
