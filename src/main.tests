// Tests of the health check, and of every route at once, including any that's added later.
import server/access_test { Customer }
import server/request_search
import server/scenarios { anonymous }
import server/two_worlds
import ./county {
  add_batch, add_finding, batch_json, drawn_audit, freeze, hire, new_audit, put_seed, put_size,
  seeded_audit, sign_off, upload_scan, with_server,
}

with scenarios

test "anyone may ask whether the server is up" {
  with_server(() => {
    reply = anonymous().get("/healthz")
    expect reply.status() == 200 and reply.body == "ok"
  })
}

// Makes one audit that's still open, and one that has a sample.
fn set_up_county(name: Str) -> Customer {
  supervisor = hire("{name}-supervisor", "supervisor")
  clerk = hire("{name}-clerk", "clerk")
  observer = hire("{name}-observer", "observer")

  open = new_audit(supervisor)
  add_batch(clerk, open, "P1", 10)
  expect upload_scan(clerk, open, "P1", "sheet of {name}").status() == 200
  drawn = drawn_audit(supervisor, 2)
  expect add_finding(clerk, drawn, "P3", "matches").status() == 201
  expect add_finding(supervisor, drawn, "P0", "differs", "note of {name}").status() == 201
  expect sign_off(supervisor, drawn).status() == 201

  Customer {
    people: [supervisor, clerk, observer],
    staff: [county.admin()],
    staff_only: ["/accounts/*"],
    refused: [
      (clerk, "POST PUT PATCH DELETE /audits/* except /audits/:audit/batches/*"),
      (observer, "POST PUT PATCH DELETE /audits/*"),
      (observer, "GET /audits/:audit/batches"),
      (observer, "GET /audits/:audit/batches/:batch/findings"),
      (observer, "GET /audits/:audit/retrieval-list"),
    ],
  }
}

test "each route refuses the roles that it isn't for" {
  set_time_limit(5m)
  access_test.run(with_server, set_up_county, [:shared("/*")])
}

test "no sequence of requests breaks a rule or gets a 500" (seed: request_search.Seed) {
  set_time_limit(5m)
  request_search.run(with_server, seed, set_up_county)
}

// P2 is in P1's box in one world. In the other it has a box of its own, which sorts first and has
// fewer digits. So a count, an order or a length would differ too.
test "nothing that an observer is sent depends on a box number" {
  set_time_limit(5m)
  is_drawn = each(false, true)
  two_worlds.run(with_server, worlds => {
    (sue, olga) = (hire("sue", "supervisor"), hire("olga", "observer"))
    audit = new_audit(sue)
    add_batch(sue, audit, "P1", 10, box: 4071)
    _ = worlds.secretly_either(
      owner: sue,
      outsiders: [olga, anonymous()],
      () => sue.post("{audit}/batches", batch_json("P2", 10, 4071)),
      () => sue.post("{audit}/batches", batch_json("P2", 10, 3)),
    )

    add_batch(sue, audit, "P3", 0, box: 3)
    expect upload_scan(sue, audit, "P2", "sheet").status() == 200
    for outsider in [olga, anonymous()] {
      _ = outsider.put("{audit}/batches/P2", `{"ballots":10,"box":3}`)
      _ = outsider.delete("{audit}/batches/P2")
      _ = sign_off(outsider, audit)
    }

    worlds.also_get(["{audit}/report?box=4071", "{audit}/report?box=3"])
    if is_drawn {
      expect freeze(sue, audit).status() == 200
      expect put_seed(sue, audit, "123").status() == 200
      expect put_size(sue, audit, 8).status() == 200
      expect olga.get("{audit}/selections").int_at("selections.size") == 2
      expect olga.get("{audit}/batches/P2/scan").body == "sheet"
    }
  })
}

test "nothing that an observer is sent shows whether a frozen batch's box was corrected" {
  set_time_limit(5m)
  two_worlds.run(with_server, worlds => {
    (sue, olga) = (hire("sue", "supervisor"), hire("olga", "observer"))
    audit = seeded_audit(sue)
    expect put_size(sue, audit, 3).status() == 200
    _ = worlds.secretly(
      owner: sue,
      outsiders: [olga, anonymous()],
      () => sue.put("{audit}/batches/P3", `{"ballots":500,"box":4071}`),
    )

    worlds.also_get(["{audit}/report?box=4071", "{audit}/report?box=10"])
    expect olga.get("{audit}/batches/P3/scan").body == "sheet of P3"
    for id in ["P3", "P0", "P2"] {
      expect add_finding(sue, audit, id, "matches").status() == 201
    }

    expect sign_off(sue, audit).status() == 201
    expect olga.get("{audit}/sign-offs/1").status() == 200
    for outsider in [olga, anonymous()] {
      _ = outsider.put("{audit}/batches/P3", `{"ballots":500,"box":4071}`)
      _ = outsider.delete("{audit}/batches/P3")
      _ = sign_off(outsider, audit)
    }
  })
}

test "nothing that an observer is sent depends on a note, or on whether there is one" {
  set_time_limit(5m)
  two_worlds.run(with_server, worlds => {
    (sue, olga) = (hire("sue", "supervisor"), hire("olga", "observer"))
    audit = drawn_audit(sue, 1)
    _ = worlds.secretly_either(
      owner: sue,
      outsiders: [olga, anonymous()],
      () => add_finding(sue, audit, "P3", "matches", "Found in box 4071"),
      () => add_finding(sue, audit, "P3", "matches"),
    )

    expect sign_off(sue, audit).status() == 201
    expect olga.get("{audit}/report").text_at("batches.0.result") == "matches"
    expect olga.get("{audit}/sign-offs/1").status() == 200
    for outsider in [olga, anonymous()] {
      _ = outsider.delete("{audit}/batches/P3")
      _ = add_finding(outsider, audit, "P3", "matches", "Found in box 4071")
      _ = sign_off(outsider, audit)
    }
  })
}
