// The routes by which blenders propose bottlings.
import error
import format
import json { Json }
import sql { Row }
import time { Date }
import server/db { Page, Tx }
import server/http { Created, SignedIn }
import server/owned
import server/row
import server/verbs { Verbs }
import ./access { Account, Blender }
import ./labels { StatedAge }
import ./ledger
import ./movements { Amount, max_sources }
import ./plans { Plan, RestDays }
import ./refusals { about_vessel }
import ./rules { CaskTypeName }
import ./vessels { Code, MadeOf }

pub fn add_routes(edit router: http.Router<Account>) {
  // The largest plan names 2,000 vessels in each of its moves, which takes 1.5 MB even unindented.
  router.with(http.Options { max_body: 4 << 20 }, group => group.change("POST /recipes", propose))
  router.read("GET /recipes", list)
  router.query("GET /recipes/:id", show)
  router.change("DELETE /recipes/:id", remove)
}

type Name = Text where 1 <= it.char_count() <= 200

pub data Source is Json, Row { vessel: Code, litres: Amount }
type Sources = List<Source> where 1 <= it.size <= max_sources

type Codes = List<Code> where not it.is_empty()

pub data PlannedMove is Json, Row {
  date: Date,
  material: MadeOf,
  cask_type: CaskTypeName?,
  sources: Codes?,
}

type PlannedMoves = List<PlannedMove> where it.size <= 10

data NewRecipe is Json {
  name: Name,
  bottling_on: Date,
  age: StatedAge?,
  final_cask: CaskTypeName?,
  sources: Sources,
  moves: PlannedMoves = [],
  rest_days: RestDays = 0,
}

data SourceRow is Row { recipe_id: Int, source: Source }
data MoveRow is Row { recipe_id: Int, position: Int, move: PlannedMove }
data Proposed is Json { id: Int }

// A recipe may name a vessel that's yet to be filled, and a label that isn't true yet.
fn propose(blender: Blender, edit tx: Tx, new: NewRecipe) -> Created<Proposed> {
  today = ledger.today(edit tx)
  error.check(new.bottling_on >= today, "that date has passed", code: "bad_date")
  if new.final_cask is some(name) { rules.check_cask_type(edit tx, "final_cask", name) }
  _ = vessels.find_all(edit tx, new.sources.map(source => source.vessel))
  check_moves(edit tx, new.moves, new.sources, today)

  plan = plan_of(new.moves, new.rest_days)
  is_ready = plan.ready_date(today) is some(ready) and ready <= new.bottling_on
  if not is_ready { fail refusals.too_early(new.bottling_on, today) }

  id = row.required(tx.execute_one<Int>("""
    insert into {access.writable_recipes(blender)}
      (name, bottling_on, age, final_cask, rest_days, proposed_by)
    values ({new.name}, {new.bottling_on}, {new.age}, {new.final_cask}, {new.rest_days},
      {blender.account_id})
    returning id
    """))

  sources = new.sources.map(source => SourceRow { recipe_id: id, source })
  _ = tx.insert_all(access.writable_recipe_sources(blender), sources)
  moves = List.filled_by(new.moves.size, at => MoveRow {
    recipe_id: id,
    position: at,
    move: new.moves[at],
  })

  _ = tx.insert_all(access.writable_recipe_moves(blender), moves)
  Created(Proposed { id })
}

fn check_moves(edit tx: Tx, moves: [PlannedMove], sources: [Source], today: Date) {
  in_recipe = Set.of(sources.map(source => source.vessel))
  var last_date = today
  for move in moves {
    error.check(
      move.date >= last_date,
      "a move can't be before today, or the one ahead of it",
      code: "bad_date",
    )
    last_date = move.date
    vessels.check_material(edit tx, move.material, move.cask_type)
    if move.sources is some(codes) { check_sources(codes, in_recipe) }
  }
}

fn check_sources(codes: [Code], in_recipe: Set<Code>) {
  var seen = Set<Code>()
  for code in codes {
    if not in_recipe.has(code) {
      fail about_vessel(
        code,
        error.bad_request("that isn't one of the recipe's sources", code: "unknown_source"),
      )
    }

    if seen.has(code) { fail vessels.named_twice(code) }
    seen.add(code)
  }
}

fn plan_of(moves: [PlannedMove], rest_days: RestDays) -> Plan {
  Plan {
    moves: moves.map(move => plans.Move {
      date: move.date,
      material: vessels.material_of(move.material, move.cask_type),
      sources: move.sources.map(codes => Set.of<Text>(codes)),
    }),
    rest_days,
  }
}

pub data Heading {
  id: Int,
  name: Text,
  bottling_on: Date,
  age: StatedAge?,
  final_cask: Text?,
  proposed_by: Int,
}

pub Heading is Json { writes_null = true }
pub Heading is Row

pub data Recipe is Json {
  heading: format.Flat<Heading>,
  sources: List<Source>,
  moves: List<PlannedMove>,
  rest_days: RestDays,
}

pub fn Recipe.plan(self) -> Plan { plan_of(@moves, @rest_days) }

data RecipeRow is Row { heading: Heading, rest_days: RestDays }

pub fn find(edit tx: Tx, id: Int) -> Recipe {
  RecipeRow { heading, rest_days } = error.found(tx.find<RecipeRow>(access.recipes(), id))
  sources =
    tx.all<Source>("select * from {access.recipe_sources()} where recipe_id = {id} order by vessel")
  moves = tx.all<PlannedMove>(
    "select * from {access.recipe_moves()} where recipe_id = {id} order by position"
  )
  Recipe { heading: format.Flat(heading), sources, moves, rest_days }
}

fn list(_: SignedIn<Account>, paging: owned.Wanted<100>) -> Page<Heading> {
  db.page<Heading>(access.recipes(), "id desc", paging.page())
}

fn show(_: SignedIn<Account>, edit tx: Tx, id: Int) -> Recipe { find(edit tx, id) }

fn remove(blender: Blender, edit tx: Tx, id: Int) {
  tx.must_change("delete from {access.writable_recipes(blender)} where id = {id}")
}
