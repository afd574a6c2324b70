import tasks
import server/scenarios
import ./county { add_batch, admin, batch_json, hire, new_audit, with_server }

with scenarios

test "a clerk adds, corrects and removes batches, which are listed in order of their ids" {
  with_server(() => {
    (cal, audit) = (hire("cal", "clerk"), new_audit(admin()))
    for id in ["P2", "P10", "P1"] { add_batch(cal, audit, id, 50, box: 7) }
    expect cal.put("{audit}/batches/P2", `{"ballots":55,"box":8}`).status() == 200
    expect cal.delete("{audit}/batches/P1").status() == 204

    first = cal.get("{audit}/batches?limit=1")
    expect first.text_at("batches.0.batch") == "P10"
    second = cal.get("{audit}/batches?from={first.text_at("next")}")
    expect second.int_at("batches.size") == 1
    expect (second.int_at("batches.0.ballots"), second.int_at("batches.0.box")) == (55, 8)
  })
}

test "a batch that makes no sense, or that isn't there, is refused" {
  with_server(() => {
    ada = admin()
    audit = new_audit(ada)
    for id in ["", "a,b", "a b", "..", "-1", "é", "a".repeat(65)] {
      expect ada.post("{audit}/batches", batch_json(id, 1, 1)).status() == 400
    }

    for (ballots, box) in [(-1, 1), (10_000_001, 1), (1, -1)] {
      expect ada.post("{audit}/batches", batch_json("P1", ballots, box)).status() == 400
    }

    expect ada.post("/audits/nope/batches", batch_json("P1", 1, 1)).status() == 404
    expect ada.put("{audit}/batches/P1", `{"ballots":1,"box":1}`).status() == 404
    expect ada.delete("{audit}/batches/P1").status() == 404
  })
}

test "when clerks add one batch at the same time, in either case, only one succeeds" {
  with_server(() => {
    ada = admin()
    (audit, ids) = (new_audit(ada), ["P1", "P1", "p1"])
    statuses = simulate(only: [], () => {
      tasks.map_index(3, i => ada.post("{audit}/batches", batch_json(ids[i], 10, 1)).status())
    })

    expect statuses.sorted() == [201, 409, 409]
  })
}
