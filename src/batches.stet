// The routes with which clerks build an audit's manifest.
import error
import json { Json }
import server/http { Created, Reply, Request, Response }
import server/verbs { Verbs }
import ./access { Clerk }
import ./manifest { Ballots, BatchId }
import ./state { Batch, BoxNumber, State, database }

pub fn add_routes(edit router: http.Router<Text>) {
  router.read("GET /audits/:audit/batches", list)
  router.write("POST /audits/:audit/batches", create)
  router.write("PUT /audits/:audit/batches/:batch", correct)
  router.write("DELETE /audits/:audit/batches/:batch", remove)
}

data BatchView { batch: Text, ballots: Int, box: Int, scan_sha256: Text?, same_scan_as: Text? }
BatchView is Json { writes_null = true }

fn view(state: State, audit: Str, id: Str, batch: Batch) -> BatchView {
  BatchView {
    batch: id,
    ballots: batch.ballots,
    box: batch.box,
    scan_sha256: batch.scan?.sha256,
    same_scan_as: state.same_scan_as(audit, id),
  }
}

type PageSize = Int where 1 <= it <= 1_000
data Wanted is http.Query { from: Text = "", limit: PageSize = 200 }

data BatchPage { batches: List<BatchView>, next: Text? }
BatchPage is Json { writes_null = true }

fn list(_: Clerk, request: Request, audit: Str, wanted: Wanted) -> BatchPage {
  database.read(request, state => {
    state.check_has_audit(audit)
    rows = state.batches.all().under(audit)
    page = rows.page(wanted.from, wanted.limit, ((_, id), batch) => view(state, audit, id, batch))
    BatchPage { batches: page.items, next: page.next }
  })
}

data NewBatch is Json { batch: BatchId, ballots: Ballots, box: BoxNumber }

// Adding is apart from correcting, so that two clerks who use one id can't silently lose a batch.
fn create(clerk: Clerk, request: Request, audit: Str, new: NewBatch) -> Response {
  database.write(request, clerk.caller, (state, _) => {
    state.check_has_audit(audit)
    state.check_not_frozen(audit)
    batch = Batch { ballots: new.ballots, box: new.box }
    if state.batches.has((audit, new.batch))
        or state.batches.has_conflict((audit, new.batch), batch) {
      fail error.conflict("the manifest already has this batch", code: "batch_exists")
    }

    state.batches.insert((audit, new.batch), batch)
    Created(view(state, audit, new.batch, batch)).respond()
  })
}

data Correction is Json { ballots: Ballots, box: BoxNumber }

// A wrong box is usually found when it's opened, so a supervisor can correct that after the freeze.
fn correct(clerk: Clerk, request: Request, audit: Str, batch: Str, new: Correction) -> Response {
  database.write(request, clerk.caller, (state, tx) => {
    saved = state.required_batch(audit, batch)
    if new.ballots != saved.ballots or not access.may_correct_frozen_box(tx.role) {
      state.check_not_frozen(audit)
    }

    corrected = Batch { ..saved, ballots: new.ballots, box: new.box }
    state.batches.put((audit, batch), corrected)
    http.json_of(200, view(state, audit, batch, corrected))
  })
}

fn remove(clerk: Clerk, request: Request, audit: Str, batch: Str) -> Response {
  database.write(request, clerk.caller, (state, _) => {
    state.check_has_batch(audit, batch)
    state.check_not_frozen(audit)
    state.batches.remove((audit, batch))
    http.empty(204)
  })
}
