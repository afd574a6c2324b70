import json { Json }
import tasks
import server/scenarios { TestClient, power_loss, start }
import ./county {
  add_batch, admin, batch_json, boxes_in, correct_batch, drawn_batches, example_seed, freeze,
  frozen_example, hash_of, hire, new_audit, put_seed, put_size, upload_scan, with_server,
}

with scenarios

test "a clerk adds, corrects and removes batches, which are listed in order of their ids" {
  with_server(() => {
    (cal, audit) = (hire("cal", "clerk"), new_audit(admin()))
    for id in ["P2", "P10", "P1"] { add_batch(cal, audit, id, 50, box: 7) }
    expect cal.put("{audit}/batches/P2", `{"ballots":55,"box":8}`).status() == 200
    expect cal.delete("{audit}/batches/P1").status() == 204

    first = cal.get("{audit}/batches?limit=1")
    expect first.text_at("batches.0.batch") == "P10"
    second = cal.get("{audit}/batches?from={first.text_at("next")}")
    expect second.int_at("batches.size") == 1
    expect (second.int_at("batches.0.ballots"), second.int_at("batches.0.box")) == (55, 8)
  })
}

test "a page has 200 batches, unless `limit` asks for 1 to 1,000" {
  with_server(() => {
    ada = admin()
    audit = new_audit(ada)
    ids = List.filled_by(201, i => "B{i.zero_pad(3)}")
    for id in ids { add_batch(ada, audit, id, 10) }

    first = ada.get("{audit}/batches")
    expect json.decode<BatchPage>(first.body).batches.map(it => it.batch) == ids[..200]
    last = ada.get("{audit}/batches?from={first.text_at("next")}")
    expect last.int_at("batches.size") == 1 and last.text_at("batches.0.batch") == "B200"
    expect last.json_at("next") == "null"
    for limit in [0, 1_001] {
      expect ada.get("{audit}/batches?limit={limit}").status() == 400
    }
  })
}

test "an id in another case can't be added or used until its batch is removed, and gets no scan" {
  with_server(() => {
    ada = admin()
    audit = new_audit(ada)
    add_batch(ada, audit, "P1", 10)
    expect upload_scan(ada, audit, "P1", "sheet one").status() == 200
    twin = ada.post("{audit}/batches", batch_json("p1", 10, 1))
    expect twin.status() == 409 and twin.text_at("error") == "batch_exists"
    expect correct_batch(ada, audit, "p1", 10, box: 2).status() == 404

    expect ada.delete("{audit}/batches/P1").status() == 204
    added = ada.post("{audit}/batches", batch_json("p1", 10, 1))
    expect added.status() == 201 and added.json_at("scan_sha256") == "null"
    scan = ada.get("{audit}/batches/p1/scan")
    expect scan.status() == 404 and scan.text_at("error") == "scan_missing"
  })
}

test "a batch that makes no sense, or that isn't there, is refused" {
  with_server(() => {
    ada = admin()
    audit = new_audit(ada)
    for id in ["", "a,b", "a b", "..", "-1", "é", "a".repeat(65)] {
      expect ada.post("{audit}/batches", batch_json(id, 1, 1)).status() == 400
    }

    for (ballots, box) in [(-1, 1), (10_000_001, 1), (1, -1)] {
      expect ada.post("{audit}/batches", batch_json("P1", ballots, box)).status() == 400
    }

    expect ada.post("/audits/nope/batches", batch_json("P1", 1, 1)).status() == 404
    expect ada.put("{audit}/batches/P1", `{"ballots":1,"box":1}`).status() == 404
    expect ada.delete("{audit}/batches/P1").status() == 404
  })
}

test "when clerks add one batch at the same time, in either case, only one succeeds" {
  with_server(() => {
    ada = admin()
    (audit, ids) = (new_audit(ada), ["P1", "P1", "p1"])
    statuses = simulate(only: [], () => {
      tasks.map_index(3, i => ada.post("{audit}/batches", batch_json(ids[i], 10, 1)).status())
    })

    expect statuses.sorted() == [201, 409, 409]
  })
}

data Warning is Json { same_scan_as: Text? }
data Warnings is Json { batches: List<Warning> }

// Each batch's `same_scan_as`, in the list's order.
fn warnings(staff: TestClient, audit: Str) -> List<Text?> {
  json.decode<Warnings>(staff.get("{audit}/batches").body).batches.map(it => it.same_scan_as)
}

// Returns the reply's `same_scan_as`, as JSON.
fn upload_warning(staff: TestClient, audit: Str, id: Str, contents: Str) -> Text {
  reply = upload_scan(staff, audit, id, contents)
  expect reply.status() == 200
  reply.json_at("same_scan_as")
}

fn shared_count(caller: TestClient, audit: Str) -> Int {
  caller.get(audit).int_at("batches_with_shared_scans")
}

test "a sheet that's used twice in one audit is accepted with a warning, for as long as it's so" {
  with_server(() => {
    (ada, cal) = (admin(), hire("cal", "clerk"))
    audit = new_audit(ada)
    for (id, ballots, box) in [("P1", 412, 7), ("P2", 95, 3), ("P3", 200, 7)] {
      add_batch(cal, audit, id, ballots, box)
    }

    expect cal.get("{audit}/batches").json_at("batches.0.same_scan_as") == "null"
    expect shared_count(cal, audit) == 0
    expect upload_warning(cal, audit, "P2", "sheet one") == "null"
    expect upload_warning(cal, audit, "P3", "sheet one") == `"P2"`
    expect upload_warning(cal, audit, "P1", "sheet one") == `"P2"`
    expect warnings(cal, audit) == ["P2", "P1", "P1"] and shared_count(cal, audit) == 3

    expect upload_warning(cal, audit, "P2", "sheet two") == "null"
    expect warnings(cal, audit) == ["P3", none, "P1"] and shared_count(cal, audit) == 2

    second = new_audit(ada)
    for id in ["Q1", "Q2"] { add_batch(cal, second, id, 10) }
    expect upload_warning(cal, second, "Q1", "sheet one") == "null"
    expect upload_warning(cal, second, "Q2", "sheet one") == `"Q1"`
    expect cal.delete("{second}/batches/Q1").status() == 204
    expect warnings(cal, second) == [none] and shared_count(cal, second) == 0

    frozen = freeze(ada, audit)
    expect frozen.status() == 200 and frozen.int_at("batches_with_shared_scans") == 2
    power_loss()
    start([])
    expect shared_count(hire("olga", "observer"), audit) == 2
    expect cal.get("{audit}/batches?limit=1").text_at("batches.0.same_scan_as") == "P3"
    expect upload_warning(cal, audit, "P3", "sheet one") == `"P1"`
  })
}

test "when clerks upload one sheet for three batches at once, all but the first are warned" {
  with_server(() => {
    ada = admin()
    audit = new_audit(ada)
    for i in 0..3 { add_batch(ada, audit, "P{i}", 10) }
    replies = simulate(only: [], () => {
      tasks.map_index(3, i => upload_warning(ada, audit, "P{i}", "sheet"))
    })

    expect replies.count(reply => reply == "null") == 1
    expect warnings(ada, audit) == ["P1", "P0", "P0"]
  })
}

// Its three draws are P1, P1 and P3, which are both in box 7 and share a scan.
fn example_with_shared_scan(ada: TestClient) -> Text {
  audit = frozen_example(ada, ada, [("P1", "sheet one"), ("P2", "sheet two"), ("P3", "sheet one")])
  expect put_seed(ada, audit, example_seed).status() == 200
  expect drawn_batches(put_size(ada, audit, 3)) == "P1 P1 P3"
  audit
}

fn observed(observer: TestClient, audit: Str) -> List<Text> {
  ["", "/manifest", "/sample", "/selections", "/batches/P3/scan"].map(path => {
    reply = observer.get("{audit}{path}")
    expect reply.status() == 200
    reply.body
  })
}

test "a supervisor corrects a box after the draw, which staff see at once and observers never do" {
  with_server(() => {
    (sue, olga) = (hire("sue", "supervisor"), hire("olga", "observer"))
    audit = example_with_shared_scan(admin())
    expect boxes_in(sue.get("{audit}/retrieval-list")) == ["7: P1 [1, 2] intact, P3 [3] intact"]
    before = observed(olga, audit)

    reply = correct_batch(sue, audit, "P3", 200, box: 2)
    expect reply.status() == 200 and reply.int_at("box") == 2
    expect reply.text_at("scan_sha256") == hash_of("sheet one")
    for is_restarted in [false, true] {
      if is_restarted {
        power_loss()
        start([])
      }

      expect sue.get("{audit}/batches").json_at("batches.2") == reply.body
      expect boxes_in(sue.get("{audit}/retrieval-list"))
        == ["2: P3 [3] intact", "7: P1 [1, 2] intact"]
      expect observed(olga, audit) == before
    }

    expect put_size(sue, audit, 4).int_at("draws.size") == 4
  })
}

test "any other correction after the freeze is refused, and leaves the box as it was" {
  with_server(() => {
    (ada, sue) = (admin(), hire("sue", "supervisor"))
    (cal, olga) = (hire("cal", "clerk"), hire("olga", "observer"))
    audit = example_with_shared_scan(ada)
    expect correct_batch(ada, audit, "P3", 200, box: 2).status() == 200
    before = ada.get("{audit}/batches").body

    for (staff, ballots, box) in [(sue, 201, 9), (ada, 199, 2), (cal, 200, 9), (cal, 200, 2)] {
      reply = correct_batch(staff, audit, "P3", ballots, box)
      expect reply.status() == 409 and reply.text_at("error") == "frozen"
    }

    expect correct_batch(olga, audit, "P3", 200, box: 9).status() == 403
    expect correct_batch(sue, audit, "P3", 200, box: -1).status() == 400
    expect correct_batch(sue, audit, "P9", 200, box: 9).status() == 404
    expect correct_batch(sue, audit, "P3", 200, box: 2).status() == 200
    expect ada.get("{audit}/batches").body == before
  })
}

test "a box that's corrected while its scan is mended and the sample grows stays corrected" {
  with_server(() => {
    (ada, cal) = (admin(), hire("cal", "clerk"))
    audit = example_with_shared_scan(ada)
    statuses = simulate(only: [], () => tasks.map_index(3, i => match i {
      0 => upload_scan(cal, audit, "P3", "sheet one").status()
      1 => correct_batch(ada, audit, "P3", 200, box: 2).status()
      else => put_size(ada, audit, 4).status()
    }))

    expect statuses == [200, 200, 200]
    expect ada.get("{audit}/batches").int_at("batches.2.box") == 2
  })
}
