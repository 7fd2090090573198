// Recording, listing and voiding movements.
import keys
import tasks
import time { Date }
import server/scenarios { Reply, day }
import /src/stock { Litres }
import ./helpers {
  all_rows, amend_date, bourbon, contents_of, fill, hire, let_pass, litres_in, manager, refusal,
  register, server_keys, source_of, supportable_in, transfer, try_fill, try_mix, try_transfer,
  try_withdraw, void, with_distillery,
}

with scenarios
with Keys, keys.KeyChecks = server_keys()

test "warehouse staff record fillings, which outlast a restart" {
  with_distillery(() => {
    expect try_fill("2015-03-01", "BUTT", by: hire(:blender)).status() == 403
    expect try_fill("2015-03-01", "BUTT", by: hire(:warehouse)).status() == 201
    _ = fill("2016-03-01", "BUTT", 5)
    let_pass(day)
    expect litres_in("BUTT") == "105.000"
    expect manager().get("/vessels/BUTT").text_at("last_moved_on") == "2016-03-01"
  })
}

test "a retry doesn't fill a cask twice, even if a reply is lost" {
  with_distillery(() => {
    staff = manager().with_header("idempotency-key", "k")
    _ = simulate(only: [:lost_reply], () => try_fill("2020-01-01", "BUTT", by: staff))
    expect try_fill("2020-01-01", "BUTT", by: staff).status() == 201
    expect litres_in("BUTT") == "100.000"
  })
}

test "a transfer moves litres, and writes off the rest of a cask that it empties" {
  with_distillery(() => {
    _ = fill("2010-01-01", "BUTT")
    _ = transfer("2020-01-01", "BUTT", "TANK", 30)
    expect litres_in("BUTT") == "70.000" and litres_in("TANK") == "30.000"
    expect refusal(try_transfer("2020-01-01", "BUTT", "TANK", 71)) == (409, "not_enough")
    expect refusal(try_transfer("2020-01-01", "BUTT", "BUTT", 1)) == (400, "repeated_vessel")
    expect refusal(try_transfer("2019-01-01", "BUTT", "JAR", 1)) == (409, "out_of_order")

    _ = transfer("2020-01-01", "BUTT", "TANK", 50, empties: true)
    expect litres_in("BUTT") == "0.000" and litres_in("TANK") == "80.000"
  })
}

test "a mixture is recorded whole or not at all" {
  with_distillery(() => {
    _ = fill("2010-01-01", "BUTT")
    sources = [source_of("BUTT", 60, empties: true), source_of("BARREL", 0.001)]
    expect try_mix("2020-01-01", sources, "TANK").text_at("vessel") == "BARREL"
    expect try_mix("2020-01-01", [], "TANK").status() == 400
    twice = [source_of("BUTT", 60), source_of("BUTT", 60)]
    expect refusal(try_mix("2020-01-01", twice, "TANK")) == (400, "repeated_vessel")
    expect litres_in("BUTT") == "100.000" and litres_in("TANK") == "0.000"

    _ = fill("2010-01-01", "BARREL")
    expect try_mix("2020-01-01", sources, "TANK").status() == 201
    expect ["BUTT", "BARREL", "TANK"].map(each => litres_in(each)) == ["0.000", "99.999", "60.001"]
  })
}

test "a withdrawal takes a sample, or writes off a cask that has leaked dry" {
  with_distillery(() => {
    _ = fill("2010-01-01", "BUTT")
    expect try_withdraw("2020-01-01", "BUTT", 0.1).status() == 201 and litres_in("BUTT") == "99.900"

    expect refusal(try_withdraw("2020-01-01", "BUTT", 0)) == (400, "nothing_moved")
    expect try_withdraw("2020-01-01", "BUTT", 0, empties: true).status() == 201
    expect litres_in("BUTT") == "0.000"
  })
}

test "everyone can read a vessel's movements, newest first" {
  with_distillery(() => {
    filling = fill("2010-01-01", "BUTT")
    _ = fill("2010-01-01", "BARREL")
    moved = transfer("2020-01-01", "BUTT", "TANK", 80, empties: true)

    blender = hire(:blender)
    shown = blender.get("/movements/{moved}")
    expect shown.text_at("kind") == "transfer" and shown.int_at("recorded_by") == 1
    expect shown.json_at("into") == `{"vessel":"TANK","litres":80.000}`
    expect shown.json_at("sources")
      == `[{"vessel":"BUTT","litres":80.000,"written_off":20.000,"left":0.000}]`

    listed = blender.get("/movements?vessel=BUTT")
    expect listed.int_at("items.size") == 2 and listed.int_at("items.1.id") == filling
    expect blender.get("/movements").int_at("items.size") == 3
    expect blender.get("/movements/99").status() == 404
  })
}

// ## Dates

test "a filling needs a vessel, some spirit, and a date between the vessel's last and today" {
  with_distillery(() => {
    _ = fill("2020-01-01", "BUTT")
    expect try_fill("2020-01-01", "VAT").body
      == `{"error":"no vessel has that code","code":"unknown_vessel","vessel":"VAT"}`
    expect try_fill("2020-01-01", "BUTT", 0).status() == 400
    expect refusal(try_fill("2019-12-31", "BUTT")) == (409, "out_of_order")
    expect refusal(try_fill("2027-03-02", "BUTT")) == (400, "bad_date")
    expect refusal(try_fill("0000-01-01", "TANK")) == (400, "bad_date")
    expect litres_in("BUTT") == "100.000"
  })
}

test "the day changes at midnight in Scotland" {
  with_distillery(() => {
    let_pass(day * 122 + 13h + 30m)  // to 22:30 UTC on 1 July
    expect try_fill("2027-07-02", "BUTT").status() == 400
    let_pass(1h)
    expect try_fill("2027-07-02", "BUTT").status() == 201
  })
}

test "a slip in the year can't date a movement before 1900" {
  with_distillery(() => {
    saved = all_rows()
    for date in ["0215-01-01", "1899-12-31"] {
      expect refusal(try_fill(date, "BARREL")) == (400, "bad_date")
    }

    expect all_rows() == saved

    filling = fill("1900-01-01", "BARREL")
    expect refusal(amend_date(filling, "1899-12-31")) == (400, "bad_date")
    expect supportable_in(contents_of("BARREL")) == (127, "bourbon")
  })
}

// Every way to give a movement its date.
fn try_dating(date: Str) -> List<Reply> {
  [
    amend_date(1, date),
    try_fill(date, "BARREL"),
    try_transfer(date, "BUTT", "TANK", 1),
    try_mix(date, [source_of("BUTT", 1)], "JAR"),
    try_withdraw(date, "BUTT"),
  ]
}

test "a movement can be given any date from 1900 to today, and no other" (drawn: Date) {
  date = each("{drawn}", "1899-12-31", "1900-01-01", "2027-03-01", "2027-03-02")
  with_distillery(() => {
    _ = fill(if date == "2000-01-01" { "2000-01-02" } else { "2000-01-01" }, "BUTT")
    for reply in try_dating(date) {
      if "1900-01-01" <= date <= "2027-03-01" {
        expect reply.status() == 201
      } else {
        expect refusal(reply) == (400, "bad_date")
      }
    }
  })
}

// ## Large write-offs

// TANK holds 10,000 litres of three-year-old whisky, and BUTT holds 200.
fn with_full_tank(scene: fn()) {
  with_distillery(() => {
    _ = (fill("2023-01-01", "BARREL", 10_000), fill("2000-01-01", "BUTT", 200))
    _ = transfer("2026-06-01", "BARREL", "TANK", 10_000)
    scene()
  })
}

test "a sample can't write off a tank" {
  with_full_tank(() => {
    saved = all_rows()
    moved = `{"date":"2026-06-01","from":"TANK","into":"JAR","litres":999.999,"empties":true}`
    sources = [source_of("BUTT", 100, empties: true), source_of("TANK", 1, empties: true)]
    for refused in [
      try_withdraw("2026-06-01", "TANK", 0.1, empties: true),
      manager().post("/transfers", moved),
      try_mix("2026-06-01", sources, "JAR"),
    ] {
      expect refusal(refused) == (409, "large_write_off") and refused.text_at("vessel") == "TANK"
    }

    expect all_rows() == saved
    _ = transfer("2026-06-01", "BUTT", "TANK", 200)
    expect contents_of("TANK").int_at("supportable.age") == 3
  })
}

test "a tank is written off by a draw of a tenth of it, or of nothing" {
  with_full_tank(() => {
    for (litres, written_off) in [(Litres(1000), "9000.000"), (Litres(0), "10000.000")] {
      id = try_withdraw("2026-06-01", "TANK", litres, empties: true).int_at("id")
      expect manager().get("/movements/{id}").json_at("sources.0.written_off") == written_off
      expect void(id).status() == 204
    }
  })
}

test "a large write-off is refused after any other fault, in any of the movement's vessels" {
  with_full_tank(() => {
    _ = fill("2027-01-01", "HOGSHEAD")
    sample = source_of("TANK", 1, empties: true)
    for (reply, code) in [
      (try_withdraw("2027-03-02", "TANK", 1, empties: true), "bad_date"),
      (try_withdraw("2026-05-31", "TANK", 1, empties: true), "out_of_order"),
      (try_mix("2026-06-01", [sample], "VAT"), "unknown_vessel"),
      (try_mix("2026-06-01", [sample], "HOGSHEAD"), "out_of_order"),
      (try_mix("2026-06-01", [sample, source_of("BUTT", 201)], "JAR"), "not_enough"),
    ] {
      expect reply.text_at("code") == code
    }
  })
}

test "of two large write-offs, the one that a mixture lists first is named" {
  (first, second) = each(("Z", "A"), ("A", "Z"))
  with_distillery(() => {
    register([("A", bourbon), ("Z", bourbon)])
    _ = (fill("2010-01-01", "A", 200), fill("2010-01-01", "Z", 200))
    sources = [source_of(first, 1, empties: true), source_of(second, 1, empties: true)]
    refused = try_mix("2026-06-01", sources, "TANK")
    expect refusal(refused) == (409, "large_write_off") and refused.text_at("vessel") == first
  })
}

// ## Voids

test "a voided movement no longer counts, but stays on record" {
  with_distillery(() => {
    _ = fill("2000-01-01", "BUTT")
    mistake = fill("2027-01-01", "BUTT", 1)
    expect contents_of("BUTT").int_at("youngest.age") == 0
    expect hire(:blender).post("/movements/{mistake}/void", "").status() == 403

    expect hire(:warehouse).post("/movements/{mistake}/void", "").status() == 204
    expect contents_of("BUTT").int_at("youngest.age") == 27 and litres_in("BUTT") == "100.000"
    expect try_transfer("2020-01-01", "BUTT", "TANK", 1).status() == 201

    expect void(mistake).status() == 204 and void(99).status() == 404
    shown = manager().get("/movements/{mistake}")
    expect shown.int_at("voided_by") == 3 and shown.text_at("into.vessel") == "BUTT"
  })
}

test "movements are voided latest first, which gives an emptied cask its whisky back" {
  with_distillery(() => {
    _ = fill("2000-01-01", "BUTT")
    emptying = transfer("2020-01-01", "BUTT", "TANK", 60, empties: true)
    refill = fill("2020-01-01", "BUTT")
    expect refusal(void(emptying)) == (409, "out_of_order")

    expect void(refill).status() == 204 and void(emptying).status() == 204
    expect litres_in("BUTT") == "100.000" and litres_in("TANK") == "0.000"
    expect contents_of("BUTT").int_at("youngest.age") == 27

    // The tank's next lot has the number that the voided one had.
    _ = fill("2026-01-01", "TANK")
    expect contents_of("TANK").int_at("component_count") == 1
  })
}

// ## At the same moment

test "when several people draw from one cask at once, it only gives what it holds" {
  with_distillery(() => {
    _ = fill("2010-01-01", "BUTT")
    targets = ["TANK", "JAR", "BARREL"]
    statuses =
      tasks.map_index(3, at => try_transfer("2020-01-01", "BUTT", targets[at], 40).status())
    expect statuses.sorted() == [201, 201, 409]
    expect litres_in("BUTT") == "20.000"
  })
}

test "when an empty tank is filled twice at once, it holds both" {
  with_distillery(() => {
    expect tasks.map_index(2, _ => try_fill("2020-01-01", "TANK").status()) == [201, 201]
    expect manager().get("/vessels/TANK").int_at("lot") == 1 and litres_in("TANK") == "200.000"
  })
}

test "a cask that's drained and filled at once is mixed only if the filling came first" {
  with_distillery(() => {
    _ = fill("2000-01-01", "BUTT")
    ids = simulate(only: [], () => tasks.map_index(2, at => {
      if at == 0 { fill("2020-01-01", "BUTT") } else { transfer("2020-01-01", "BUTT", "TANK", 100) }
    }))

    (components, age) = if ids[0] < ids[1] { (2, 0) } else { (1, 20) }
    expect contents_of("BUTT").int_at("component_count") == components
    expect contents_of("TANK").int_at("youngest.age") == age
    expect litres_in("BUTT") == "100.000" and litres_in("TANK") == "100.000"
  })
}

test "a filling can't be voided while someone else draws from it" {
  with_distillery(() => {
    filling = fill("2000-01-01", "BUTT")
    statuses = tasks.map_index(2, at => {
      if at == 0 {
        void(filling).status()
      } else {
        try_transfer("2020-01-01", "BUTT", "TANK", 60).status()
      }
    })

    expect (statuses, litres_in("TANK")) is ([204, 409], "0.000") | ([409, 201], "60.000")
  })
}
