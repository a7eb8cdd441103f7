import server/scenarios { anonymous, count_writes_containing, kill, start }
import ./city { add_person, appoint, refusal, with_server, with_token }

with scenarios

const another_clerk = `{"id":"eve","name":"Eve","role":"clerk"}`

test "only the administrator adds people" {
  with_server(() => {
    clerk = appoint("cleo", "clerk")
    expect clerk.post("/people", another_clerk).status() == 403
    expect anonymous().post("/people", another_clerk).status() == 401
    expect with_token("eve", "a-token-nobody-issued").post("/people", another_clerk).status() == 401
  })
}

test "an id has one spelling and one owner, even after a crash" {
  with_server(() => {
    expect add_person("cleo", "clerk").status() == 201
    kill()
    start([])
    expect refusal(add_person("cleo", "council_member")) == "409 id_taken"
    expect add_person(each("Cleo", "ADMIN", "", "a/b"), "clerk").status() == 400
  })
}

test "a token is never written to the disk" {
  with_server(() => {
    token = add_person("cleo", "clerk").text_at("token")
    expect count_writes_containing("cleo") > 0
    expect count_writes_containing(token) == 0
  })
}
