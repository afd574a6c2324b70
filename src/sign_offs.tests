import tasks
import server/scenarios { power_loss, start, wait, write_file }
import ./county {
  add_batch, add_finding, admin, download_name, drawn_audit, drawn_batches, drawn_example, freeze,
  hash_of, hire, new_audit, put_seed, put_size, scan_file, seeded_audit, selections_in, sign_off,
  with_server,
}

with scenarios

test "a sign-off needs a draw, and a finding for every drawn batch" {
  with_server(() => {
    ada = admin()
    expect sign_off(ada, "/audits/nothing").status() == 404
    for early in [new_audit(ada), seeded_audit(ada)] {
      refused = sign_off(ada, early)
      expect refused.status() == 409 and refused.text_at("error") == "no_sample"
    }

    audit = drawn_audit(ada, 3)
    for batch in ["P3", "P2", "P0"] {
      refused = sign_off(ada, audit)
      expect refused.status() == 409 and refused.text_at("error") == "unchecked_batches"
      for _ in 0..2 {
        expect add_finding(ada, audit, batch, "matches").status() == 201
      }
    }

    signed = sign_off(ada, audit)
    expect signed.status() == 201 and signed.int_at("round") == 1 and signed.text_at("by") == "ada"
    for round in ["0", "-1", "2", "one"] {
      expect ada.get("{audit}/sign-offs/{round}").status() == 404
    }
  })
}

test "a record is in the manifest's order, whatever order its batches were drawn in" {
  with_server(() => {
    ada = admin()
    audit = new_audit(ada)
    ids = ["a", "P2", "P10", "P1-a", "P1"]
    for id in ids { add_batch(ada, audit, id, 10) }
    expect freeze(ada, audit).status() == 200 and put_seed(ada, audit, "123").status() == 200
    drawn = drawn_batches(put_size(ada, audit, 40))
    for id in ids {
      expect add_finding(ada, audit, id, "scan_unusable", "None").status() == 201
    }

    var expected: Text = "batch,ballots,scan_sha256,times_drawn,finding,result,scan\n"
    for id in ["P1", "P1-a", "P10", "P2", "a"] {
      times = drawn.words().filter(it => it == id).size
      expected += "{id},10,,{times},1,scan_unusable,missing\n"
    }

    expect sign_off(ada, audit).text_at("record_sha256") == hash_of(expected)
    saved = ada.get("{audit}/sign-offs/1")
    expect saved.body == expected
    expect saved.header("content-type") == ada.get("{audit}/manifest").header("content-type")
  })
}

test "a record says how each scan was at its finding, and not how it is at the sign-off" {
  with_server(() => {
    ada = admin()
    audit = drawn_example(ada, 5)
    for id in ["P1", "P3"] {
      expect add_finding(ada, audit, id, "matches").status() == 201
    }

    expect add_finding(ada, audit, "P2", "scan_unusable", "Never scanned").status() == 201
    write_file(scan_file("sheet three"), "sheet thre3")

    signed = sign_off(ada, audit)
    expect signed.status() == 201 and signed.int_at("round") == 1 and signed.int_at("size") == 5
    expect signed.text_at("record_sha256")
      == "ebef9a49ff60742c41933a15d764abc4812ff0739d38c347f370c120069e11dc"

    saved = ada.get("{audit}/sign-offs/1")
    expect download_name(saved) == "round-1.csv"
    expect saved.body.ends_with("\nP3,200,{hash_of("sheet three")},1,1,matches,intact\n")
    expect selections_in(ada.get("{audit}/selections"))
      == "P1 [1, 2, 5] intact, P3 [3] damaged, P2 [4] missing"
  })
}

test "even a repeated finding calls for a new round, but nothing in another audit does" {
  with_server(() => {
    (ada, sue) = (admin(), hire("sue", "supervisor"))
    audit = drawn_audit(ada, 1)
    expect add_finding(ada, audit, "P3", "matches").status() == 201
    first = sign_off(ada, audit)

    wait(1m)
    other = drawn_audit(ada, 1)
    expect sign_off(ada, other).text_at("error") == "unchecked_batches"
    expect add_finding(ada, other, "P3", "matches").int_at("finding") == 1
    expect sign_off(ada, other).int_at("round") == 1
    expect ada.get("{audit}/report").json_at("signed_off") == "true"
    again = sign_off(sue, audit)
    expect again.status() == 200 and again.body == first.body

    expect add_finding(ada, audit, "P3", "matches").status() == 201
    expect ada.get("{audit}/report").json_at("signed_off") == "false"
    second = sign_off(sue, audit)
    expect second.status() == 201 and second.int_at("round") == 2
    expect ada.get("{audit}/report").json_at("sign_offs") == "[{first.body},{second.body}]"
  })
}

test "two sign-offs at once make one round" {
  with_server(() => {
    ada = admin()
    audit = drawn_audit(ada, 1)
    expect add_finding(ada, audit, "P3", "matches").status() == 201
    replies = simulate(only: [], () => tasks.map_index(2, _ => sign_off(ada, audit)))
    expect replies.map(it => it.status()).sorted() == [200, 201]
    expect replies[0].body == replies[1].body
  })
}

test "whatever fails while a sign-off races a draw and a finding, its record is whole and true" {
  with_server(() => {
    ada = admin()
    audit = drawn_audit(ada, 1)
    expect add_finding(ada, audit, "P3", "matches").status() == 201
    replies = simulate(() => tasks.map_index(3, i => match i {
      0 => sign_off(ada, audit)
      1 => add_finding(ada, audit, "P3", "differs", "Line 4")
      else => put_size(ada, audit, 2)
    }))

    power_loss()
    start([])
    (report, saved) = (ada.get("{audit}/report"), ada.get("{audit}/sign-offs/1"))
    if replies[0].end is :status(201) {
      expect report.json_at("sign_offs") == "[{replies[0].body}]"
    }

    if report.int_at("sign_offs.size") == 0 {
      expect saved.status() == 404
      return
    }

    // The second draw's batch has no finding, so it can't have been signed off.
    expect report.int_at("sign_offs.0.size") == 1
    expect report.text_at("sign_offs.0.record_sha256") == hash_of(saved.body)
    is_current =
      report.int_at("size") == 1 and saved.body.contains(report.text_at("batches.0.result"))
    expect report.json_at("signed_off") == "{is_current}"
  })
}
