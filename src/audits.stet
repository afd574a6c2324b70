// The routes for an audit as a whole, up to freezing its manifest.
import error
import json { Json }
import server/http { Created, Reply, Request, Response, SignedIn }
import server/verbs { Verbs }
import ./access { Supervisor, caller_name }
import ./state { Audit, AuditName, BallotCount, Freeze, State, database }

pub fn add_routes(edit router: http.Router<Text>) {
  router.read("GET /audits", list)
  router.write("POST /audits", create)
  router.read("GET /audits/:audit", show)
  router.write("POST /audits/:audit/freeze", freeze_manifest)
  router.read("GET /audits/:audit/manifest", download_manifest)
}

pub data Listed is Json { id: Text, name: Text }
pub data AuditList is Json { audits: List<Listed> }

fn list(_: SignedIn<Text>, request: Request) -> AuditList {
  database.read(request, state => all_audits(state))
}

pub fn all_audits(state: State) -> AuditList {
  AuditList {
    audits: state.audits.all().map(row => Listed { id: row.key(), name: row.value().name }),
  }
}

pub data FreezeView is Json { manifest_sha256: Text, by: Text, at: Moment }

pub data AuditView {
  id: Text,
  name: Text,
  batches: Int,
  ballots: Int,
  batches_without_scans: Int,
  batches_with_shared_scans: Int,
  freeze: FreezeView?,
}

AuditView is Json { writes_null = true }

pub fn view(state: State, id: Str) -> AuditView {
  audit = state.required_audit(id)
  manifest = state.manifest(id)
  AuditView {
    id,
    name: audit.name,
    batches: manifest.entries.size,
    ballots: manifest.ballots(),
    batches_without_scans: manifest.entries.count(entry => entry.scan_sha256 is none),
    batches_with_shared_scans: manifest.batches_with_shared_scans(),
    freeze: audit.freeze.map(it => FreezeView {
      manifest_sha256: it.manifest_sha256,
      by: it.by,
      at: it.at,
    }),
  }
}

data NewAudit is Json { name: AuditName }

fn create(supervisor: Supervisor, request: Request, new: NewAudit) -> Response {
  database.write(request, supervisor.caller, (state, tx) => {
    id = tx.new_id()
    state.audits.insert(id, Audit { name: new.name })
    Created(view(state, id)).respond()
  })
}

fn show(_: SignedIn<Text>, request: Request, audit: Str) -> AuditView {
  database.read(request, state => view(state, audit))
}

// The manifest is hashed inside the change, so no edit can slip in between that and the freeze.
fn freeze_manifest(supervisor: Supervisor, request: Request, audit: Str) -> Response {
  database.write(request, supervisor.caller, (state, tx) => {
    open = state.required_audit(audit)
    state.check_not_frozen(audit)
    manifest = state.manifest(audit)
    ballots = BallotCount.of(manifest.ballots())
      else fail error.conflict("the manifest has no ballots to draw", code: "no_ballots")

    record = Freeze { manifest_sha256: manifest.sha256(), ballots, by: caller_name(tx), at: tx.now }
    state.audits.put(audit, Audit { ..open, freeze: record })
    http.json_of(200, view(state, audit))
  })
}

fn download_manifest(_: SignedIn<Text>, request: Request, audit: Str) -> Response {
  csv = database.read(request, state => frozen_csv(state, audit))
  http.download("manifest.csv", csv.into_bytes())
}

pub fn frozen_csv(state: State, audit: Str) -> Text {
  state.check_is_frozen(audit)
  state.manifest(audit).csv()
}
