import tasks
import server/scenarios { anonymous, count_files_containing, kill, remove_file, start, stored_rows }
import ./county {
  add_batch, admin, batch_json, download_name, drawn_example, freeze, hash_of, hire, new_audit,
  scan_file, upload_scan, with_server,
}

with scenarios

test "an audit is created once for each idempotency key, and survives a crash" {
  with_server(() => {
    ada = admin().with_header("idempotency-key", "k")
    for _ in 0..2 { expect ada.post("/audits", `{"name":"May"}`).status() == 201 }
    kill()
    start([])
    expect stored_rows("audits").size == 1
  })
}

test "an audit needs a name, and someone who is signed in" {
  with_server(() => {
    expect admin().post("/audits", `{"name":" "}`).status() == 400
    expect anonymous().post("/audits", `{"name":"May"}`).status() == 401
  })
}

test "an audit's name has at most 200 characters, however many bytes they take" {
  with_server(() => {
    for (length, status) in [(200, 201), (201, 400)] {
      body = json.object().put("name", "é".repeat(length)).finish()
      expect admin().post("/audits", body).status() == status
    }
  })
}

test "a freeze publishes the manifest in the order of its ids, with its hash" {
  with_server(() => {
    sue = hire("sue", "supervisor")
    olga = hire("olga", "observer")
    audit = new_audit(sue)
    add_batch(sue, new_audit(sue), "elsewhere", 99)
    add_batch(sue, audit, "P2", 30)
    add_batch(sue, audit, "absentee", 0)
    add_batch(sue, audit, "P10", 12)
    expect upload_scan(sue, audit, "P2", "sheet").status() == 200
    expect olga.get("{audit}/manifest").text_at("error") == "not_frozen"
    expect olga.get(audit).int_at("batches_without_scans") == 2

    expect freeze(sue, audit).status() == 200
    csv = "batch,ballots,scan_sha256\nP10,12,\nP2,30,{hash_of("sheet")}\nabsentee,0,\n"
    expect olga.get("{audit}/manifest").body == csv
    shown = olga.get(audit)
    expect shown.text_at("freeze.manifest_sha256") == hash_of(csv)
    expect shown.int_at("ballots") == 42 and shown.int_at("batches") == 3
    expect shown.text_at("freeze.by") == "sue"
    expect olga.get("/audits").text_at("audits.1.name") == "May"
  })
}

test "the manifest is downloaded as manifest.csv" {
  with_server(() => {
    ada = admin()
    expect download_name(ada.get("{drawn_example(ada, 5)}/manifest")) == "manifest.csv"
  })
}

test "a manifest with no ballots can't be frozen" {
  with_server(() => {
    ada = admin()
    audit = new_audit(ada)
    expect freeze(ada, audit).text_at("error") == "no_ballots"
    add_batch(ada, audit, "P1", 0)
    expect freeze(ada, audit).text_at("error") == "no_ballots"
    expect freeze(ada, "/audits/nothing").status() == 404
  })
}

test "after the freeze the manifest takes no edit, but the same scan is accepted again" {
  with_server(() => {
    ada = admin()
    audit = new_audit(ada)
    for id in ["P1", "P2"] { add_batch(ada, audit, id, 10) }
    expect upload_scan(ada, audit, "P1", "first sheet").status() == 200
    frozen = freeze(ada, audit)

    refusals = [
      ada.post("{audit}/batches", batch_json("P3", 1, 1)),
      ada.put("{audit}/batches/P1", `{"ballots":11,"box":1}`),
      ada.delete("{audit}/batches/P1"),
      upload_scan(ada, audit, "P1", "late sheet"),
      upload_scan(ada, audit, "P2", "late sheet"),
      freeze(ada, audit),
    ]

    for reply in refusals {
      expect reply.status() == 409 and reply.text_at("error") == "frozen"
    }

    expect count_files_containing("late sheet") == 0

    remove_file(scan_file("first sheet"))
    expect upload_scan(ada, audit, "P1", "first sheet").status() == 200
    expect ada.get("{audit}/batches/P1/scan").body == "first sheet"
    expect ada.get(audit).body == frozen.body
  })
}

test "an edit that races with the freeze is either in the manifest or refused" {
  with_server(() => {
    ada = admin()
    audit = new_audit(ada)
    add_batch(ada, audit, "P1", 10)
    replies = simulate(only: [], () => tasks.map_index(3, i => match i {
      0 => upload_scan(ada, audit, "P1", "sheet")
      1 => freeze(ada, audit)
      else => ada.post("{audit}/batches", batch_json("P2", 5, 1))
    }))

    csv = ada.get("{audit}/manifest")
    expect replies[1].text_at("freeze.manifest_sha256") == hash_of(csv.body)
    expect replies[0].status() == if csv.contains(hash_of("sheet")) { 200 } else { 409 }
    expect replies[2].status() == if csv.contains("P2,5") { 201 } else { 409 }
  })
}
