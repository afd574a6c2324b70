import tasks
import server/scenarios { Reply }
import ./county {
  add_finding, admin, correct_batch, drawn_audit, hire, new_audit, seeded_audit, totals_in,
  with_server,
}

with scenarios

const zero = Total { batches: 0, draws: 0, ballots: 0 }

const no_totals = Totals {
  matches: zero,
  differs: zero,
  paper_not_found: zero,
  scan_unusable: zero,
  unchecked: zero,
}

test "the report needs a seed, and has every total even before a draw" {
  with_server(() => {
    ada = admin()
    expect ada.get("/audits/nothing/report").status() == 404
    early = ada.get("{new_audit(ada)}/report")
    expect early.status() == 409 and early.text_at("error") == "no_seed"

    empty = json.decode<Report>(ada.get("{seeded_audit(ada)}/report").body)
    expect empty.size == 0 and empty.batches.is_empty() and empty.totals == no_totals
  })
}

test "each drawn batch counts once, under its latest result, and nobody is shown a note" {
  with_server(() => {
    (ada, olga) = (admin(), hire("olga", "observer"))
    audit = drawn_audit(ada, 10)
    expect add_finding(ada, audit, "P3", "paper_not_found", "Not in box 10").status() == 201
    expect add_finding(ada, audit, "P3", "matches").status() == 201
    expect add_finding(ada, audit, "P2", "matches").status() == 201
    at = add_finding(ada, audit, "P4", "scan_unusable", "Never scanned").text_at("at")

    reply = olga.get("{audit}/report")
    shown = json.decode<Report>(reply.body)
    expect shown.size == 10
    expect shown.batches.map(it => "{it.batch} {it.ballots} {it.draws} {it.result.name}") == [
      "P3 500 [1, 6, 7, 8, 9] matches",
      "P0 200 [2] unchecked",
      "P2 64 [3, 5, 10] matches",
      "P4 112 [4] scan_unusable",
    ]

    expect shown.totals == Totals {
      ..no_totals,
      matches: Total { batches: 2, draws: 8, ballots: 564 },
      scan_unusable: Total { batches: 1, draws: 1, ballots: 112 },
      unchecked: Total { batches: 1, draws: 1, ballots: 200 },
    }

    expect shown.batches[0].findings.map(it => "{it.finding} {it.result.name}")
      == ["1 paper_not_found", "2 matches"]
    expect reply.json_at("batches.3.findings").replace(at, "AT")
      == `[{"finding":1,"result":"scan_unusable","by":"ada","at":"AT","scan":"missing"}]`
    expect not reply.contains("note") and not reply.contains("box")
    expect ada.get("{audit}/report").body == reply.body
  })
}

test "a box's report is the whole one, with just this audit's drawn batches in that box" {
  with_server(() => {
    ada = admin()
    (audit, other) = (drawn_audit(ada, 3), drawn_audit(ada, 10))
    expect correct_batch(ada, audit, "P4", 112, 10).status() == 200  // It isn't drawn here.
    expect correct_batch(ada, other, "P2", 64, 10).status() == 200
    expect add_finding(ada, audit, "P3", "paper_not_found", "Not there").status() == 201
    expect add_finding(ada, audit, "P3", "differs", "Line 4").status() == 201

    whole = json.decode<Report>(ada.get("{audit}/report").body)
    expect whole.batches.map(it => it.batch) == ["P3", "P0", "P2"]
    expect ada.get("{audit}/report?box=10").body == json.encode(Report {
      ..whole,
      batches: whole.batches[..2],
      totals: Totals {
        ..no_totals,
        differs: Total { batches: 1, draws: 1, ballots: 500 },
        unchecked: Total { batches: 1, draws: 1, ballots: 200 },
      },
    })
  })
}

test "a box is any whole number from 0 up, however large, and nothing else" {
  with_server(() => {
    ada = admin()
    audit = drawn_audit(ada, 1)
    expect correct_batch(ada, audit, "P3", 500, Int.max_value()).status() == 200
    for box in ["9223372036854775807", "0009223372036854775807"] {
      expect ada.get("{audit}/report?box={box}").text_at("batches.0.batch") == "P3"
    }

    for box in ["9223372036854775808", "9".repeat(6_000)] {
      empty = json.decode<Report>(ada.get("{audit}/report?box={box}").body)
      expect empty.size == 1 and empty.batches.is_empty() and empty.totals == no_totals
    }

    for box in ["", "-0", "%2B1", "%201", "1e1", "0x1", "1,2", "1&box=2", "%D9%A1", "%FF"] {
      expect ada.get("{audit}/report?box={box}").status() == 400
    }

    expect ada.get("/audits/nothing/report?box=A").status() == 400
    expect ada.get("/audits/nothing/report?box=1").status() == 404
  })
}

test "all staff may ask about a box, and an observer gets the same refusal for any" {
  with_server(() => {
    (ada, olga) = (admin(), hire("olga", "observer"))
    audit = drawn_audit(ada, 3)
    for staff in [hire("cleo", "clerk"), hire("sue", "supervisor"), ada] {
      expect staff.get("{audit}/report?box=10").int_at("batches.size") == 2
    }

    refusal = olga.get("{audit}/report?box=10").body
    for path in [audit, new_audit(ada), "/audits/nothing"] {
      for box in ["10", "1", "0", "9223372036854775808", "A", ""] {
        reply = olga.get("{path}/report?box={box}")
        expect reply.status() == 403 and reply.body == refusal
      }
    }
  })
}

test "while a batch is moved and checked, a box's totals are those of the batches that it shows" {
  with_server(() => {
    ada = admin()
    audit = drawn_audit(ada, 3)
    replies = simulate(only: [], () => tasks.map_index(3, i => match i {
      0 => ada.get("{audit}/report?box=9")
      1 => correct_batch(ada, audit, "P3", 500, 9)
      else => add_finding(ada, audit, "P3", "matches")
    }))

    at_last = "P3 matches, P2 unchecked: matches 1/1/500, unchecked 1/1/64"
    expect summary(ada.get("{audit}/report?box=9")) == at_last
    expect [
      "P2 unchecked: unchecked 1/1/64",
      "P3 unchecked, P2 unchecked: unchecked 2/2/564",
      at_last,
    ].has(summary(replies[0]))
  })
}

fn summary(reply: Reply) -> Text {
  batches = json.decode<Report>(reply.body).batches.map(it => "{it.batch} {it.result.name}")
  "{batches.join(", ")}: {totals_in(reply)}"
}
