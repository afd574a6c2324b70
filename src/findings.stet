// The routes with which staff record what a drawn batch's paper showed, and read that back.
import error
import json { Json }
import server/http { Created, Reply, Request, Response }
import server/verbs { Verbs }
import ./access { Clerk, caller_name }
import ./scan_files { Scan, ScanStatus, was_read_as }
import ./state { Finding, Note, Result, State, database }

pub fn add_routes(edit router: http.Router<Text>) {
  router.write("POST /audits/:audit/batches/:batch/findings", create)
  router.read("GET /audits/:audit/batches/:batch/findings", list)
}

// This has the note, so it's only for staff.
data FindingView {
  finding: Int,
  result: Result,
  note: Text?,
  by: Text,
  at: Moment,
  scan: ScanStatus,
}

FindingView is Json { writes_null = true }

fn view(number: Int, finding: Finding) -> FindingView {
  FindingView {
    finding: number,
    result: finding.result,
    note: finding.note,
    by: finding.by,
    at: finding.at,
    scan: finding.scan,
  }
}

data NewFinding is Json { result: Result, note: Note? = none }

spec fn is_verdict_on_own_scan(audit: Str, batch: Str, status: ScanStatus) -> Bool {
  any drawn_scan(_, of_audit, of_batch) returned own {
    of_audit == audit and of_batch == batch and was_read_as(own, status)
  }
}

fn create(clerk: Clerk, request: Request, audit: Str, batch: Str, new: NewFinding) -> Response {
  // A finding has what was sent, and what this request's read of that batch's own scan found.
  claim before add(_, _, to_audit, to_batch, added) {
    to_audit == audit
      and to_batch == batch
      and added.result == new.result
      and added.note == new.note
      and is_verdict_on_own_scan(audit, batch, added.scan)
  }

  if new.result is not :matches {
    _ = error.check_field("note", new.note, "is needed unless the paper matches")
  }

  // A change can't read a file. But a drawn batch is frozen, so it will still have this scan there.
  scan = scan_files.read(request, drawn_scan(database.state(), audit, batch)).status()
  database.write(request, clerk.caller, (state, tx) => {
    finding = Finding { result: new.result, note: new.note, by: caller_name(tx), at: tx.now, scan }
    number = add(edit state, tx.role, audit, batch, finding)
    Created(view(number, finding)).respond()
  })
}

// Fails unless the batch has been drawn, and returns none if it has no scan.
fn drawn_scan(state: State, audit: Text, batch: Text) -> Scan? {
  spec row = state.batches.row((audit, batch))
  claim succeeds == (row is not none and state.is_drawn(audit, batch))
  claim if succeeds { result == row?.scan }

  check_is_drawn(state, audit, batch)
  state.required_batch(audit, batch).scan
}

fn check_is_drawn(state: State, audit: Text, batch: Text) {
  state.check_has_batch(audit, batch)
  if not state.is_drawn(audit, batch) {
    fail error.conflict("this batch hasn't been drawn", code: "not_drawn")
  }
}

// Returns the finding's number.
fn add(edit state: State, rank: Int, audit: Text, batch: Text, finding: Finding) -> Int {
  check_is_drawn(state, audit, batch)
  latest = state.latest_finding(audit, batch)
  if latest is not none and not access.may_add_later_finding(rank) {
    fail error.conflict("only a supervisor can add another finding", code: "already_checked")
  }

  if finding.result.needs_intact_scan and finding.scan is not :intact {
    fail error.conflict("this batch's scan is missing or damaged", code: "scan_not_intact")
  }

  number = if latest is some((last, _)) { last + 1 } else { 1 }
  state.findings.insert((audit, batch, number), finding)
  number
}

data FindingList is Json { findings: List<FindingView> }

fn list(_: Clerk, request: Request, audit: Str, batch: Str) -> FindingList {
  database.read(request, state => {
    state.check_has_batch(audit, batch)
    rows = state.findings.all().under((audit, batch))
    FindingList { findings: rows.map(row => view(row.key().2, row.value())) }
  })
}
