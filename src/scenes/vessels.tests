// Registering and correcting vessels.
import keys
import server/scenarios
import ./helpers {
  fill, hire, manager, refusal, server_keys, sherry, transfer, try_correct, void, with_distillery,
}

with scenarios
with Keys, keys.KeyChecks = server_keys()

test "warehouse staff register vessels, and everyone can look them up" {
  with_distillery(() => {
    (staff, blender) = (hire(:warehouse), hire(:blender))
    vat = `{"code":"VAT-1","material":"steel"}`
    expect blender.post("/vessels", vat).status() == 403
    expect staff.post("/vessels", vat).status() == 201
    expect blender.get("/vessels/BUTT").text_at("cask_type") == "sherry"
    expect blender.get("/vessels/CASK").status() == 404

    first = blender.get("/vessels?limit=5")
    expect blender.get("/vessels?after={first.text_at("next")}").text_at("items.0.code") == "VAT-1"
  })
}

test "a vessel has a code of its own, and a known cask type if it's wood" {
  with_distillery(() => {
    for (vessel, expected) in [
      (`{"code":"butt","material":"steel"}`, (409, "code_taken")),
      (`{"code":"A","material":"wood","cask_type":"port"}`, (400, "unknown_cask_type")),
      (`{"code":"A","material":"wood"}`, (400, "cask_type_mismatch")),
      (`{"code":"A","material":"steel","cask_type":"sherry"}`, (400, "cask_type_mismatch")),
    ] {
      expect refusal(manager().post("/vessels", vessel)) == expected
    }
  })
}

test "a vessel can be corrected, but not once it has held whisky" {
  with_distillery(() => {
    filling = fill("2000-01-01", "TANK")
    moved = transfer("2020-01-01", "TANK", "JAR", 100)
    expect refusal(try_correct("TANK", sherry)) == (409, "vessel_used")

    expect void(moved).status() == 204 and void(filling).status() == 204
    expect try_correct("TANK", sherry, by: hire(:blender)).status() == 403
    expect try_correct("TANK", sherry).status() == 204
    expect manager().get("/vessels/TANK").text_at("cask_type") == "sherry"
  })
}
