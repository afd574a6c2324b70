import server/scenarios { Reply, TestClient, remove_file, write_file }
import ./county {
  add_batch, add_finding, admin, boxes_in, drawn_audit, drawn_batches, drawn_example, freeze,
  hash_of, known_seed, new_audit, put_seed, put_size, scan_file, seeded_audit, selections_in,
  upload_scan, with_server,
}

with scenarios

test "each selected batch is listed once, with its draws and no box" {
  with_server(() => {
    ada = admin()
    audit = seeded_audit(ada)
    expect ada.get("{audit}/selections").body == `{"size":0,"selections":[]}`
    expect put_size(ada, audit, 6).status() == 200
    reply = ada.get("{audit}/selections")
    expect selections_in(reply)
      == "P3 [1, 6] intact, P0 [2] intact, P2 [3, 5] intact, P4 [4] missing"
    expect reply.int_at("size") == 6 and reply.int_at("selections.0.ballots") == 500
    expect reply.text_at("selections.0.scan_sha256") == hash_of("sheet of P3")
    expect not reply.contains("box")
    expect ada.get("/audits/nothing/selections").status() == 404
  })
}

test "the retrieval list goes by box number, and can leave out what has been fetched" {
  with_server(() => {
    ada = admin()
    audit = seeded_audit(ada)
    expect put_size(ada, audit, 6).status() == 200
    expect boxes_in(ada.get("{audit}/retrieval-list"))
      == ["2: P4 [4] missing", "9: P2 [3, 5] intact", "10: P0 [2] intact, P3 [1, 6] intact"]

    expect boxes_in(ada.get("{audit}/retrieval-list?after_draw=2"))
      == ["2: P4 [4] missing", "9: P2 [3, 5] intact"]

    expect boxes_in(ada.get("{audit}/retrieval-list?after_draw=4")).is_empty()
  })
}

test "a batch that's drawn again after the sample is enlarged isn't fetched again" {
  with_server(() => {
    ada = admin()
    audit = seeded_audit(ada)
    expect put_size(ada, audit, 10).status() == 200
    reply = ada.get("{audit}/retrieval-list?after_draw=1")
    expect reply.int_at("size") == 10
    expect boxes_in(reply) == ["2: P4 [4] missing", "9: P2 [3, 5, 10] intact", "10: P0 [2] intact"]
    expect ada.get("{new_audit(ada)}/retrieval-list").text_at("error") == "no_seed"
  })
}

test "the retrieval list refuses a query that makes no sense, but not a draw that's yet to come" {
  with_server(() => {
    ada = admin()
    list = "{drawn_example(ada, 5)}/retrieval-list"
    for query in ["after_draw=-1", "after_draw=x", "unchecked=maybe"] {
      expect ada.get("{list}?{query}").status() == 400
    }

    expect boxes_in(ada.get("{list}?after_draw=3")) == ["3: P2 [4] missing"]
    empty = ada.get("{list}?after_draw=50")
    expect empty.status() == 200 and empty.body == `{"size":5,"boxes":[]}`
  })
}

test "a scan that's lost or damaged, before the draw or after, is reported and never swapped" {
  is_before = each(true, false)
  with_server(() => {
    ada = admin()
    audit = seeded_audit(ada)
    if not is_before { expect put_size(ada, audit, 3).status() == 200 }
    remove_file(scan_file("sheet of P3"))
    write_file(scan_file("sheet of P0"), "sheet of P9")

    expect drawn_batches(put_size(ada, audit, 4)) == "P3 P0 P2 P4"
    expect selections_in(ada.get("{audit}/selections"))
      == "P3 [1] missing, P0 [2] damaged, P2 [3] intact, P4 [4] missing"

    expect boxes_in(ada.get("{audit}/retrieval-list"))
      == ["2: P4 [4] missing", "9: P2 [3] intact", "10: P0 [2] damaged, P3 [1] missing"]

    expect upload_scan(ada, audit, "P0", "sheet of P0").status() == 200
    expect selections_in(ada.get("{audit}/selections"))
      == "P3 [1] missing, P0 [2] intact, P2 [3] intact, P4 [4] missing"
  })
}

test "the retrieval list can leave out what has a finding, and the boxes that are then empty" {
  with_server(() => {
    ada = admin()
    (audit, other) = (drawn_audit(ada, 6), drawn_audit(ada, 6))
    list = "{audit}/retrieval-list"
    whole = ada.get(list).body
    expect add_finding(ada, audit, "P3", "matches").status() == 201
    expect add_finding(ada, audit, "P2", "paper_not_found", "Not in box 9").status() == 201

    expect boxes_in(ada.get("{list}?unchecked=true")) == ["2: P4 [4] missing", "10: P0 [2] intact"]
    expect boxes_in(ada.get("{list}?unchecked=true&after_draw=2")) == ["2: P4 [4] missing"]
    expect ada.get(list).body == whole and ada.get("{list}?unchecked=false").body == whole
    expect ada.get("{other}/retrieval-list?unchecked=true").body == whole
  })
}

test "harm to a shared scan shows in the very next list, for just the batches that share it" {
  with_server(() => {
    ada = admin()
    audit = new_audit(ada)
    for i, scan in ["sheets", "other", "sheets"] {
      add_batch(ada, audit, "P{i}", 10, box: i / 2)
      expect upload_scan(ada, audit, "P{i}", scan).status() == 200
    }

    expect freeze(ada, audit).status() == 200
    expect put_seed(ada, audit, known_seed).status() == 200
    expect put_size(ada, audit, 30).status() == 200
    expect statuses_in_both_lists(ada, audit) == "intact intact intact"
    write_file(scan_file("sheets"), "sheetz")
    expect statuses_in_both_lists(ada, audit) == "damaged intact damaged"
    remove_file(scan_file("sheets"))
    expect statuses_in_both_lists(ada, audit) == "missing intact missing"
    expect upload_scan(ada, audit, "P2", "sheets").status() == 200
    expect statuses_in_both_lists(ada, audit) == "intact intact intact"
  })
}

// They're in the order of the batches' ids.
fn statuses_in_both_lists(staff: TestClient, audit: Str) -> Text {
  selections = json.decode<SelectionList>(staff.get("{audit}/selections").body).selections
  boxes = json.decode<RetrievalList>(staff.get("{audit}/retrieval-list").body).boxes
  by_id = selections.sorted_by(it => it.batch[..])
  expect boxes.flat_map(it => it.batches) == by_id
  by_id.map(it => it.scan.name).join(" ")
}
