// What a vessel's whisky is made of, and what its label could claim.
import keys
import server/scenarios
import ./helpers {
  contents_of, fill, loaded_for, refusal, register, server_keys, source_of, steel, transfer,
  try_mix, with_distillery, with_distillery_on,
}

with scenarios
with Keys, keys.KeyChecks = server_keys()

test "a component shows each of its periods, and ages only in wood" {
  with_distillery(() => {
    filling = fill("2014-12-01", "TANK")
    _ = transfer("2015-01-01", "TANK", "BARREL", 100)
    _ = transfer("2026-01-01", "BARREL", "TANK", 80, empties: true)
    _ = transfer("2026-04-01", "TANK", "BUTT", 80)

    // It would have been 12 on 1 January, but for its 90 days in the tank.
    expect contents_of("BUTT", "on=2027-03-31").json_at("supportable")
      == `{"age":11,"final_cask":"sherry"}`
    shown = contents_of("BUTT", "on=2027-04-01")
    expect shown.int_at("supportable.age") == 12 and shown.int_at("youngest.filling") == filling
    expect shown.int_at("youngest.days_in_wood") == 4383
      and shown.int_at("youngest.finish_days") == 365
    expect shown.json_at("components.0.periods")
      == "["
        + [
          `{"vessel":"TANK","material":"steel","from":"2014-12-01","until":"2015-01-01"}`,
          `{"vessel":"BARREL","material":"wood","cask_type":"bourbon","from":"2015-01-01","until":"2026-01-01"}`,
          `{"vessel":"TANK","material":"steel","from":"2026-01-01","until":"2026-04-01"}`,
          `{"vessel":"BUTT","material":"wood","cask_type":"sherry","from":"2026-04-01","until":"2027-04-01"}`,
        ].join(",")
        + "]"

    expect refusal(contents_of("BUTT", "on=2027-02-28")) == (400, "bad_date")
  })
}

test "whisky in glass stays the age that it was" {
  with_distillery(() => {
    _ = fill("2000-01-01", "BUTT")
    _ = transfer("2009-12-31", "BUTT", "JAR", 5)
    expect contents_of("JAR", "on=9999-12-31").int_at("supportable.age") == 9
    expect contents_of("BUTT", "on=9999-12-31").int_at("supportable.age") == 7999
  })
}

test "a millilitre of young whisky sets the age of a whole tank" {
  with_distillery(() => {
    _ = fill("1990-01-01", "BUTT", 10_000)
    young = fill("2022-01-01", "BARREL")
    sources = [source_of("BUTT", 10_000), source_of("BARREL", 0.001)]
    expect try_mix("2027-01-01", sources, "TANK").status() == 201

    shown = contents_of("TANK")
    expect shown.json_at("supportable") == `{"age":5,"final_cask":null}`
    expect shown.int_at("youngest.filling") == young and shown.int_at("component_count") == 2
    expect contents_of("TANK", "limit=1").int_at("components.size") == 1
    expect contents_of("TANK", "skip=1").int_at("components.0.filling") == young
    expect contents_of("TANK", "skip=9").int_at("components.size") == 0
  })
}

test "a refill gets no age from a cask's past, and a reused tank passes on no youth" {
  with_distillery(() => {
    _ = fill("1990-01-01", "BUTT")
    _ = fill("2020-01-01", "TANK")
    _ = transfer("2020-01-01", "TANK", "BARREL", 100)
    _ = transfer("2026-01-01", "BUTT", "TANK", 60, empties: true)
    expect refusal(contents_of("BUTT")) == (409, "not_enough")

    refill = fill("2026-01-01", "BUTT")
    shown = contents_of("BUTT")
    expect shown.int_at("component_count") == 1 and shown.int_at("youngest.filling") == refill
    expect shown.int_at("youngest.age") == 1 and shown.json_at("supportable") == "null"
    expect contents_of("TANK").int_at("supportable.age") == 36
  })
}

test "new spirit that goes out and back is shown by its latest filling's shortest way" {
  with_distillery_on("2027-01-08", () => {
    register([("V", steel), ("W", steel)])
    _ = fill("2020-01-01", "V", 200)
    _ = (transfer("2020-02-01", "V", "W", 50), transfer("2020-03-01", "W", "V", 50))
    back = contents_of("V")
    expect back.int_at("component_count") == 1
    expect back.json_at("components.0.periods")
      == `[{"vessel":"V","material":"steel","from":"2020-01-01","until":"2027-01-08"}]`

    second = fill("2020-04-01", "W", 200)
    _ = transfer("2020-05-01", "W", "V", 200)
    mixed = contents_of("V")
    expect mixed.int_at("component_count") == 1 and mixed.int_at("components.0.filling") == second
    expect mixed.json_at("components.0.periods")
      == `[{"vessel":"W","material":"steel","from":"2020-04-01","until":"2020-05-01"},`
        + `{"vessel":"V","material":"steel","from":"2020-05-01","until":"2027-01-08"}]`
  })
}

test "what a tank has had since a cask was filled from it isn't read for that cask" {
  with_distillery(() => {
    own = [fill("2000-01-01", "TANK"), transfer("2000-01-01", "TANK", "BUTT", 99)]
    _ = fill("2001-01-01", "BARREL")
    _ = transfer("2020-01-01", "BARREL", "TANK", 100)
    expect loaded_for("BUTT") == own
  })
}
