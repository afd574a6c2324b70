import server/scenarios
import ./county { add_finding, admin, drawn_audit, hire, new_audit, seeded_audit, with_server }

with scenarios

const zero = Total { batches: 0, draws: 0, ballots: 0 }

const no_totals = Totals {
  matches: zero,
  differs: zero,
  paper_not_found: zero,
  scan_unusable: zero,
  unchecked: zero,
}

test "the report needs a seed, and has every total even before a draw" {
  with_server(() => {
    ada = admin()
    expect ada.get("/audits/nothing/report").status() == 404
    early = ada.get("{new_audit(ada)}/report")
    expect early.status() == 409 and early.text_at("error") == "no_seed"

    empty = json.decode<Report>(ada.get("{seeded_audit(ada)}/report").body)
    expect empty.size == 0 and empty.batches.is_empty() and empty.totals == no_totals
  })
}

test "each drawn batch counts once, under its latest result, and nobody is shown a note" {
  with_server(() => {
    (ada, olga) = (admin(), hire("olga", "observer"))
    audit = drawn_audit(ada, 10)
    expect add_finding(ada, audit, "P3", "paper_not_found", "Not in box 10").status() == 201
    expect add_finding(ada, audit, "P3", "matches").status() == 201
    expect add_finding(ada, audit, "P2", "matches").status() == 201
    at = add_finding(ada, audit, "P4", "scan_unusable", "Never scanned").text_at("at")

    reply = olga.get("{audit}/report")
    shown = json.decode<Report>(reply.body)
    expect shown.size == 10
    expect shown.batches.map(it => "{it.batch} {it.ballots} {it.draws} {it.result.name}") == [
      "P3 500 [1, 6, 7, 8, 9] matches",
      "P0 200 [2] unchecked",
      "P2 64 [3, 5, 10] matches",
      "P4 112 [4] scan_unusable",
    ]

    expect shown.totals == Totals {
      ..no_totals,
      matches: Total { batches: 2, draws: 8, ballots: 564 },
      scan_unusable: Total { batches: 1, draws: 1, ballots: 112 },
      unchecked: Total { batches: 1, draws: 1, ballots: 200 },
    }

    expect shown.batches[0].findings.map(it => "{it.finding} {it.result.name}")
      == ["1 paper_not_found", "2 matches"]
    expect reply.json_at("batches.3.findings").replace(at, "AT")
      == `[{"finding":1,"result":"scan_unusable","by":"ada","at":"AT","scan":"missing"}]`
    expect not reply.contains("note") and not reply.contains("box")
    expect ada.get("{audit}/report").body == reply.body
  })
}
