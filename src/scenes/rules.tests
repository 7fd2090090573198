// Setting the labeling rules.
import keys
import server/scenarios { anonymous }
import ./helpers { hire, manager, server_keys, with_distillery, with_server }

with scenarios
with Keys, keys.KeyChecks = server_keys()

test "only managers say how long a finish takes" {
  with_server(() => {
    finish = `{"finish_days":180}`
    expect anonymous().put("/rules/cask-types/sherry", finish).status() == 401
    expect hire(:warehouse).put("/rules/cask-types/sherry", finish).status() == 403
    expect manager().put("/rules/cask-types/sherry", finish).status() == 204
    expect manager().put("/rules/cask-types/Sherry", finish).status() == 404
    expect manager().put("/rules/cask-types/sherry", `{"finish_days":0}`).status() == 400
  })
}

test "only managers change the minimum age, and not to under three years" {
  with_distillery(() => {
    blender = hire(:blender)
    expect blender.get("/rules").body
      == `{"minimum_age":3,"finish_days":{"bourbon":90,"sherry":180}}`
    expect blender.put("/rules/minimum-age", `{"years":8}`).status() == 403
    expect manager().put("/rules/minimum-age", `{"years":2}`).status() == 400
    expect manager().put("/rules/minimum-age", `{"years":8}`).status() == 204
    expect blender.get("/rules").int_at("minimum_age") == 8
  })
}
