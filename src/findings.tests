import tasks
import server/scenarios { TestClient, power_loss, remove_file, start, wait, write_file }
import ./county {
  add_batch, add_finding, admin, drawn_audit, hire, new_audit, scan_file, seeded_audit, upload_scan,
  with_server,
}

with scenarios

fn findings_of(staff: TestClient, audit: Str, batch: Str) -> List<Text> {
  listed = json.decode<FindingList>(staff.get("{audit}/batches/{batch}/findings").body)
  listed.findings.map(it => "{it.finding} {it.result.name} {it.scan.name} {it.by}")
}

test "a supervisor adds to a clerk's finding, which stays as it was" {
  with_server(() => {
    (sue, cleo) = (hire("sue", "supervisor"), hire("cleo", "clerk"))
    audit = drawn_audit(sue, 4)
    remove_file(scan_file("sheet of P3"))
    first = add_finding(cleo, audit, "P3", "paper_not_found", " Not in\nbox 10 ")
    expect first.status() == 201 and first.text_at("note") == " Not in\nbox 10 "

    wait(1m)
    expect upload_scan(cleo, audit, "P3", "sheet of P3").status() == 200
    second = add_finding(sue, audit, "P3", "matches")
    expect second.status() == 201 and second.json_at("note") == "null"
    expect first.text_at("at") < second.text_at("at")

    expect findings_of(cleo, audit, "P3")
      == ["1 paper_not_found missing cleo", "2 matches intact sue"]
    expect cleo.get("{audit}/batches/P3/findings").body
      == "\{\"findings\":[{first.body},{second.body}]}"
  })
}

test "only an intact scan can match or differ, and the other results go with any scan" {
  with_server(() => {
    ada = admin()
    audit = drawn_audit(ada, 4)
    write_file(scan_file("sheet of P0"), "sheet of P9")
    remove_file(scan_file("sheet of P2"))
    scans = [("P3", "intact"), ("P0", "damaged"), ("P2", "missing"), ("P4", "missing")]
    for (batch, scan) in scans {
      for found in ["matches", "differs", "paper_not_found", "scan_unusable"] {
        reply = add_finding(ada, audit, batch, found, "a note")
        if scan != "intact" and found is "matches" | "differs" {
          expect reply.status() == 409 and reply.text_at("error") == "scan_not_intact"
        } else {
          expect reply.status() == 201 and reply.text_at("scan") == scan
          expect reply.text_at("result") == found
        }
      }

      expect findings_of(ada, audit, batch).size == if scan == "intact" { 4 } else { 2 }
    }
  })
}

test "all but a match need a note, which isn't blank and has at most 1,000 characters" {
  with_server(() => {
    ada = admin()
    audit = drawn_audit(ada, 1)
    for found in ["differs", "paper_not_found", "scan_unusable"] {
      expect add_finding(ada, audit, "P3", found).status() == 400
    }

    for note in ["", " \t\n", "\u{a0}", "x".repeat(1_001)] {
      expect add_finding(ada, audit, "P3", "matches", note).status() == 400
    }

    path = "{audit}/batches/P3/findings"
    expect ada.post(path, `{"result":"differs","note":null}`).status() == 400
    expect ada.post(path, `{"result":"unchecked","note":"a note"}`).status() == 400
    expect findings_of(ada, audit, "P3").is_empty()

    expect ada.post(path, `{"result":"matches","note":null}`).status() == 201
    expect add_finding(ada, audit, "P3", "differs", "🗳".repeat(1_000)).status() == 201
  })
}

test "refusals come in order, and change nothing" {
  with_server(() => {
    (ada, cleo, olga) = (admin(), hire("cleo", "clerk"), hire("olga", "observer"))
    open = new_audit(ada)
    add_batch(ada, open, "P4", 10)
    for audit in [open, drawn_audit(ada, 3)] {
      expect add_finding(olga, audit, "P9", "differs").status() == 403
      expect add_finding(cleo, audit, "P9", "differs").status() == 400
      expect add_finding(cleo, audit, "P9", "matches").status() == 404
      expect cleo.get("{audit}/batches/P9/findings").status() == 404
      reply = add_finding(cleo, audit, "P4", "matches")
      expect reply.status() == 409 and reply.text_at("error") == "not_drawn"
      expect findings_of(cleo, audit, "P4").is_empty()
    }

    audit = drawn_audit(ada, 4)
    expect add_finding(cleo, audit, "P4", "scan_unusable", "Never scanned").status() == 201
    reply = add_finding(cleo, audit, "P4", "matches")
    expect reply.status() == 409 and reply.text_at("error") == "already_checked"
    expect add_finding(ada, audit, "P4", "matches").text_at("error") == "scan_not_intact"
    expect findings_of(cleo, audit, "P4") == ["1 scan_unusable missing cleo"]
  })
}

test "a clerk who repeats a finding under its idempotency key gets the first reply" {
  with_server(() => {
    audit = drawn_audit(admin(), 1)
    cleo = hire("cleo", "clerk").with_header("idempotency-key", "the first try at P3")
    first = add_finding(cleo, audit, "P3", "matches")
    remove_file(scan_file("sheet of P3"))
    again = add_finding(cleo, audit, "P3", "matches")
    expect again.status() == 201 and again.body == first.body
  })
}

test "of two clerks who send at once, one is recorded and the other is refused" {
  with_server(() => {
    audit = drawn_audit(admin(), 1)
    clerks = [hire("clerk0", "clerk"), hire("clerk1", "clerk")]
    replies = simulate(only: [], () => {
      tasks.map_index(2, i => add_finding(clerks[i], audit, "P3", "matches"))
    })

    first = if replies[0].status() == 201 { 0 } else { 1 }
    expect replies[first].status() == 201
    expect replies[1 - first].text_at("error") == "already_checked"
    expect findings_of(clerks[0], audit, "P3") == ["1 matches intact clerk{first}"]
  })
}

test "whatever fails while two findings are sent, each that's acknowledged keeps its number" {
  with_server(() => {
    ada = admin()
    audit = drawn_audit(ada, 1)
    replies = simulate(() => {
      tasks.map_index(2, i => add_finding(ada, audit, "P3", "differs", "note {i}"))
    })

    power_loss()
    start([])
    kept = ada.get("{audit}/batches/P3/findings")
    for reply in replies {
      if reply.end is :status(201) {
        expect kept.json_at("findings.{reply.int_at("finding") - 1}") == reply.body
      }
    }
  })
}
