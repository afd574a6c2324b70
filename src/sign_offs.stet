// The routes that sign off a round of checks, and publish its record.
import error
import json { Json }
import server/http { Created, Reply, Request, Response, SignedIn }
import server/verbs { Verbs }
import ./access { Supervisor, caller_name }
import ./hashing { sha256_hex }
import ./record
import ./scan_files
import ./state { SignOff, State, database }

pub fn add_routes(edit router: http.Router<Text>) {
  router.write("POST /audits/:audit/sign-offs", create)
  router.read("GET /audits/:audit/sign-offs/:round", download_record)
}

pub data SignOffView is Json { round: Int, size: Int, record_sha256: Text, by: Text, at: Moment }

pub fn view(round: Int, it: SignOff) -> SignOffView {
  SignOffView { round, size: it.size, record_sha256: it.record_sha256, by: it.by, at: it.at }
}

// The record is written inside the change, so no draw or finding can slip in before the sign-off.
fn create(supervisor: Supervisor, request: Request, audit: Str) -> Response {
  claim scan_files.read never called

  database.write(request, supervisor.caller, (state, tx) => {
    state.check_has_audit(audit)
    if state.current_sign_off(audit) is some((round, last)) {
      return http.json_of(200, view(round, last))
    }

    Created(add(edit state, audit, caller_name(tx), tx.now)).respond()
  })
}

fn add(edit state: State, audit: Text, by: Text, at: Moment) -> SignOffView {
  size = state.sample_size(audit)
  if size == 0 {
    fail error.conflict("nothing has been drawn yet", code: "no_sample")
  }

  lines = record.lines_of(state, audit)
    else fail error.conflict("a drawn batch has no finding yet", code: "unchecked_batches")

  csv = record.csv_of(lines)
  findings = state.findings.count_under(audit)
  sign_off = SignOff { size, findings, record_sha256: sha256_hex(csv), by, at }
  round = state.sign_offs.count_under(audit) + 1
  state.sign_offs.insert((audit, round), sign_off)
  state.records.insert((audit, round), csv)
  view(round, sign_off)
}

fn download_record(_: SignedIn<Text>, request: Request, audit: Str, round: Int) -> Response {
  claim scan_files.read never called

  csv = database.read(request, state => saved_record(state, audit, round))
  http.download("round-{round}.csv", csv.into_bytes())
}

pub fn saved_record(state: State, audit: Str, round: Int) -> Text {
  error.found(state.records.get((audit, round)))
}
