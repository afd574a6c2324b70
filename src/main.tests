// Tests of every route at once, including any that's added later.
import server/access_test { Customer }
import server/request_search
import server/scenarios
import ./county { add_batch, hire, new_audit, put_size, seeded_audit, upload_scan, with_server }

with scenarios

// Makes one audit that's still open, and one that has a sample.
fn set_up_county(name: Str) -> Customer {
  supervisor = hire("{name}-supervisor", "supervisor")
  clerk = hire("{name}-clerk", "clerk")
  observer = hire("{name}-observer", "observer")

  open = new_audit(supervisor)
  add_batch(clerk, open, "P1", 10)
  expect upload_scan(clerk, open, "P1", "sheet of {name}").status() == 200
  expect put_size(supervisor, seeded_audit(supervisor), 2).status() == 200

  Customer {
    people: [supervisor, clerk, observer],
    staff: [county.admin()],
    staff_only: ["/accounts/*"],
    refused: [
      (clerk, "POST PUT PATCH DELETE /audits/* except /audits/:audit/batches/*"),
      (observer, "POST PUT PATCH DELETE /audits/*"),
      (observer, "GET /audits/:audit/batches"),
      (observer, "GET /audits/:audit/retrieval-list"),
    ],
  }
}

test "each route refuses the roles that it isn't for" {
  set_time_limit(5m)
  access_test.run(with_server, set_up_county, [:shared("/*")])
}

test "no sequence of requests breaks a rule or gets a 500" (seed: request_search.Seed) {
  set_time_limit(5m)
  request_search.run(with_server, seed, set_up_county)
}
