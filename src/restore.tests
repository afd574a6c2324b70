// Restores a backup, and then follows README.md's steps under "After a restore".
import json
import server/scenarios { TestClient, kill, main_host, remove_file, start, write_file }
import ./report { Report }
import ./scan_files { ScanStatus }
import ./state { Result }
import ./county {
  account_path, add_finding, admin, example_scans, example_seed, frozen_example, hash_of, hire,
  put_seed, put_size, scan_file, sign_off, upload_scan, with_server,
}

with scenarios

data Scene { ada: TestClient, audit: Text }

fn Scene.frozen() -> Scene {
  ada = admin()
  Scene { ada, audit: frozen_example(ada, ada) }
}

fn Scene.report(self) -> Report { json.decode<Report>(@ada.get("{@audit}/report").body) }

// Does nothing for a batch that has no scan.
fn Scene.make_scan(self, batch: Str, status: ScanStatus) {
  (_, sheet) = example_scans.first_where(it => it.0 == batch) else return
  expect upload_scan(@ada, @audit, batch, sheet).status() == 200
  if status is :missing { remove_file(scan_file(sheet)) }
  if status is :damaged { write_file(scan_file(sheet), "") }
}

// The store's files, which leave out the scans.
fn store_files() -> Map<Text, List<u8>> {
  var files = main_host().edit_disk(disk => disk.files)
  files.retain((path, _) => path.starts_with("data/state"))
  files
}

fn restore(backup: Map<Text, List<u8>>) {
  kill()
  for path, _ in store_files() { remove_file(path) }
  for path, contents in backup { write_file(path, contents) }
  start([])
}

// What the county keeps outside the server.
data Copies { manifest_sha256: Text, records: List<Text>, report: Report }

fn Scene.copies(self) -> Copies {
  report = @report()
  Copies {
    manifest_sha256: @ada.get(@audit).text_at("freeze.manifest_sha256"),
    records: report.sign_offs.map(it => @ada.get("{@audit}/sign-offs/{it.round}").body),
    report,
  }
}

// Keep this in step with README.md.
fn Scene.follow_the_steps(self, kept: Copies) {
  expect @ada.get(@audit).text_at("freeze.manifest_sha256") == kept.manifest_sha256
  expect put_seed(@ada, @audit, example_seed).status() == 200

  for record in kept.records[@report().sign_offs.size..] {
    lines = record.lines()[1..].map(line => Line.of(line))
    expect put_size(@ada, @audit, lines.sum(it => it.times_drawn)).status() == 200
    for line in lines { @enter_findings(kept, line.batch, line.finding) }
    expect sign_off(@ada, @audit).text_at("record_sha256") == hash_of(record)
  }

  expect put_size(@ada, @audit, kept.report.size).status() == 200
  for it in kept.report.batches { @enter_findings(kept, it.batch, it.findings.size) }
}

data Line { batch: Text, times_drawn: Int, finding: Int }

fn Line.of(text: Str) -> Line {
  [batch, _, _, times_drawn, finding, _, _] = text.split(',').list() else panic("it has 7 columns")
  Line { batch, times_drawn: number(times_drawn), finding: number(finding) }
}

fn number(cell: Str) -> Int { cell.to_int() else panic("it's a number") }

// Enters the batch's lost findings, up to the one with the number `last`.
fn Scene.enter_findings(self, kept: Copies, batch: Str, last: Int) {
  all = kept.report.batches.first_where(it => it.batch == batch) else panic("it was drawn")
  saved = @ada.get("{@audit}/batches/{batch}/findings").int_at("findings.size")
  for lost in all.findings[saved..last] {
    @make_scan(batch, lost.scan)
    expect add_finding(@ada, @audit, batch, lost.result.name, "Entered again").status() == 201
  }
}

test "the steps bring back both rounds after a restore from before the seed" {
  with_server(() => {
    scene = Scene.frozen()
    Scene { ada, audit } = scene
    backup = store_files()
    expect put_seed(ada, audit, example_seed).status() == 200
    expect put_size(ada, audit, 3).status() == 200
    for id in ["P1", "P3"] {
      expect add_finding(ada, audit, id, "matches").status() == 201
    }

    expect sign_off(ada, audit).status() == 201
    expect put_size(ada, audit, 5).status() == 200
    expect add_finding(ada, audit, "P2", "scan_unusable", "Never scanned").status() == 201
    expect sign_off(ada, audit).status() == 201
    kept = scene.copies()

    restore(backup)
    expect ada.get("{audit}/report").text_at("error") == "no_seed"
    scene.follow_the_steps(kept)
    expect scene.report().sign_offs.map(it => "{it.size} {it.record_sha256}") == [
      "3 bbdc74504164708a9c4c550ab4055748b15bf81eb97b087631d072d0096ebf92",
      "5 ebef9a49ff60742c41933a15d764abc4812ff0739d38c347f370c120069e11dc",
    ]

    expect put_size(ada, audit, 3).status() == 409
  })
}

test "a restore brings back a removed account, until it's removed again" {
  with_server(() => {
    (ada, sue) = (admin(), hire("sue", "supervisor"))
    account = account_path("sue")
    backup = store_files()
    expect ada.delete(account).status() == 204 and sue.get("/audits").status() == 401

    restore(backup)
    expect sue.get("/audits").status() == 200
    expect ada.delete(account).status() == 204 and sue.get("/audits").status() == 401
  })
}

type MoreDraws = Int where 0 <= it <= 3

// Some more draws, then a finding for each batch that has none and for any that's checked again.
data Round { more_draws: MoreDraws, checks: [Check; 3], is_signed: Bool }
data Check { result: Result, scan: ScanStatus, is_repeated: Bool }

fn Scene.play(self, round: Round) {
  expect put_size(@ada, @audit, max(@report().size + round.more_draws, 1)).status() == 200
  for i, it in @report().batches {
    check = round.checks[i]
    @make_scan(it.batch, check.scan)
    if it.result is :unchecked or check.is_repeated {
      is_intact = check.scan is :intact and it.batch != "P2"
      found = if check.result.needs_intact_scan and not is_intact {
        Result.scan_unusable
      } else {
        check.result
      }

      expect add_finding(@ada, @audit, it.batch, found.name, "A note").status() == 201
    }
  }

  if round.is_signed { expect sign_off(@ada, @audit).status() is 200 | 201 }
}

// All of the report but who entered each thing and when.
fn outcome(report: Report) -> List<Text> {
  batches = report.batches.map(it => {
    "{it.batch} {it.draws} {it.findings.map(found => (found.result, found.scan))}"
  })

  batches + report.sign_offs.map(it => "{it.size} {it.record_sha256}") + ["{report.signed_off}"]
}

type RoundIndex = Int where 0 <= it < 4

test "whatever was done and whenever the backup was taken, the steps bring back every round" (
  rounds: [Round; 4],
  first_lost: RoundIndex,
) {
  set_time_limit(120s)
  with_server(() => {
    scene = Scene.frozen()
    var backup = store_files()
    expect put_seed(scene.ada, scene.audit, example_seed).status() == 200
    for i, round in rounds {
      scene.play(round)
      if i + 1 == first_lost { backup = store_files() }
    }

    kept = scene.copies()
    restore(backup)
    scene.follow_the_steps(kept)
    expect outcome(scene.report()) == outcome(kept.report)
    expect scene.copies().records == kept.records
  })
}
