// Proves that what an observer can read doesn't depend on any box number or note. Nothing calls
// this code.
import error
import ./access { Role }
import ./audits { AuditList, AuditView }
import ./lists
import ./manifest { Entry }
import ./report { Report }
import ./samples { SampleView }
import ./scan_files { Scan }
import ./scans
import ./selected_batches { Selected, selected_in }
import ./sign_offs
import ./state { Batch, BoxNumber, Finding, Note, State }

// Each GET that an observer may call. Add a case for each new one.
pub type Get =
  | audits
  | audit
  | manifest
  | sample
  | selections
  | scan(rank: Int, batch: Text)
  | report(box: Text?)
  | record(round: Int)

// All that the route reads from the stored data, or its refusal.
type Outcome =
  | audits(AuditList)
  | audit(AuditView)
  | manifest(Text)
  | sample(SampleView)
  | selections((Int, List<Selected>))
  | scan(Scan?)
  | report(Report)
  | record(Text)
  | refused(error.Error)

fn read_for(state: State, get: Get, audit: Text) -> Outcome {
  match get {
    :audits => :audits(audits.all_audits(state))
    :audit => :audit(audits.view(state, audit))
    :manifest => :manifest(audits.frozen_csv(state, audit))
    :sample => :sample(samples.view(state, audit))
    :selections => :selections(lists.required_sample(state, audit))
    :scan(rank, batch) => :scan(scans.scan_to_send(state, rank, audit, batch))
    :report(box) => :report(report.report_for(state, Role.observer.rank(), audit, box))
    :record(round) => :record(sign_offs.saved_record(state, audit, round))
  }
}

fn outcome_of(state: State, get: Get, audit: Text) -> Outcome {
  read_for(state, get, audit) catch refusal { :refused(refusal) }
}

// Moving any batch of any audit to any other box changes no outcome.
pub fn box_changes_no_outcome(
  edit state: State,
  get: Get,
  audit: Text,
  moved: (Text, Text),
  box: BoxNumber,
) -> ProofOnly<Bool> fails nothing {
  claim result

  batch = state.batches.get(moved) else return proof_only(true)
  before = outcome_of(state, get, audit)
  state.batches.put(moved, Batch { ..batch, box })
  proof same_manifest(old state, state, audit)
  proof same_selected(old state, state, audit)
  proof same_report(old state, state, audit)
  after = outcome_of(state, get, audit)
  proof_only(identical(before, after))
}

// Nor does giving any finding any other note, or none.
pub fn note_changes_no_outcome(
  edit state: State,
  get: Get,
  audit: Text,
  reworded: (Text, Text, Int),
  note: Note?,
) -> ProofOnly<Bool> fails nothing {
  claim result

  finding = state.findings.get(reworded) else return proof_only(true)
  before = outcome_of(state, get, audit)
  state.findings.put(reworded, Finding { ..finding, note })
  proof same_selected(old state, state, audit)
  proof same_report(old state, state, audit)
  after = outcome_of(state, get, audit)
  proof_only(identical(before, after))
}

spec fn differ_only_in_secrets(a: State, b: State) -> Bool {
  identical(a.audits, b.audits)
    and identical(a.draws, b.draws)
    and identical(a.sign_offs, b.sign_offs)
    and every key: (Text, Text) {
      match (a.batches.row(key), b.batches.row(key)) {
        (some(x), some(y)) => x == Batch { ..y, box: x.box }
        (x, y) => x is none and y is none
      }
    }
    and report.findings_differ_only_in_notes(a, b)
}

proof fn same_manifest(a: State, b: State, audit: Text) {
  require differ_only_in_secrets(a, b)
  claim identical(a.manifest(audit), b.manifest(audit))

  xs = a.manifest(audit).entries
  ys = b.manifest(audit).entries
  same_members_sorted(xs, ys, (x, y) => x.batch < y.batch)
}

proof fn same_selected(a: State, b: State, audit: Text) {
  require differ_only_in_secrets(a, b)
  claim if selected_in(a, audit) returns xs and selected_in(b, audit) returns ys {
    identical(xs, ys)
  }
}

proof fn same_report(a: State, b: State, audit: Text) {
  require differ_only_in_secrets(a, b)
  claim if report.batches_in(a, audit) returns xs and report.batches_in(b, audit) returns ys {
    identical(xs, ys)
  }

  if report.batches_in(a, audit) returns xs and report.batches_in(b, audit) returns ys {
    prove every i in 0..xs.size { identical(xs[i], ys[i]) } by {
      report.same_findings(a, b, audit, xs[i].batch, xs[i].findings, ys[i].findings)
    }
  }
}
