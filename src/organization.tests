import server/scenarios
import ./city { add_head, add_person, admin, appoint, refusal, with_server }

with scenarios

test "a finance officer adds and renames funds and departments" {
  with_server(() => {
    path = each("/funds", "/departments")
    (finance, clerk) = (appoint("fay", "finance_officer"), appoint("cleo", "clerk"))
    expect finance.put("{path}/a", `{"name":"First"}`).status() == 201
    expect finance.put("{path}/a", `{"name":"Second"}`).status() == 200
    expect finance.put("{path}/a", `{"name":" "}`).status() == 400
    expect refusal(clerk.put("{path}/a", `{"name":"Third"}`)) == "403 wrong_role"
    expect refusal(admin().put("{path}/a", `{"name":"Third"}`)) == "403 wrong_role"
    expect clerk.get(path).json_at("items") == `[{"code":"a","name":"Second"}]`
  })
}

test "a head has a department that exists, and nobody else has one" {
  with_server(() => {
    _ = appoint("fay", "finance_officer").put("/departments/parks", `{"name":"Parks"}`)
    expect add_head("pat", "parks").text_at("department") == "parks"
    expect refusal(add_head("sam", "zoo")) == "422 unknown_department"
    expect add_person("sam", "department_head").status() == 400

    clerk_of_parks = `{"id":"sam","name":"Sam","role":"clerk","department":"parks"}`
    expect admin().post("/people", clerk_of_parks).status() == 400
  })
}
