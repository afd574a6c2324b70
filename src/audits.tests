import server/scenarios { anonymous, kill, start, stored_rows }
import ./county { admin, with_server }

with scenarios

test "an audit is created once for each idempotency key, and survives a crash" {
  with_server(() => {
    ada = admin().with_header("idempotency-key", "k")
    for _ in 0..2 { expect ada.post("/audits", `{"name":"May"}`).status() == 201 }
    kill()
    start([])
    expect stored_rows("audits").size == 1
  })
}

test "an audit needs a name, and someone who is signed in" {
  with_server(() => {
    expect admin().post("/audits", `{"name":" "}`).status() == 400
    expect anonymous().post("/audits", `{"name":"May"}`).status() == 401
  })
}
