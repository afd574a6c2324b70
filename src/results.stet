// The report of what the checks have found. Observers get it, so it has no box and no note, and
// only staff may narrow it to one box. It reads no scan: what it says of one is what each finding
// recorded.
import error
import json { Json }
import server/http { Request, SignedIn }
import server/verbs { Verbs }
import ./access
import ./reports { Selected }
import ./scan_files { ScanStatus }
import ./sign_offs { SignOffView }
import ./state { Finding, Result, State, database }

pub fn add_routes(edit router: http.Router<Text>) { router.read("GET /audits/:audit/report", show) }

pub data PublicFinding is Json {
  finding: Int,
  result: Result,
  by: Text,
  at: Moment,
  scan: ScanStatus,
}

spec fn is_view_of(shown: PublicFinding, saved: Finding?) -> Bool {
  saved is some(it)
    and shown.result == it.result
    and shown.by == it.by
    and shown.at == it.at
    and shown.scan == it.scan
}

// They're all of that batch's findings and no others, oldest first.
pub spec fn are_findings_of(
  state: State,
  audit: Text,
  batch: Text,
  shown: [PublicFinding],
) -> Bool {
  every it in shown {
    is_view_of(it, state.findings.row((audit, batch, it.finding)))
  }
    and every number: Int {
      if state.findings.row((audit, batch, number)) is not none {
        any it in shown { it.finding == number }
      }
    }
    and every j, later in shown {
      every i in 0..j { shown[i].finding < later.finding }
    }
}

pub fn public_findings(state: State, audit: Text, batch: Text) -> List<PublicFinding> {
  claim are_findings_of(state, audit, batch, result)

  state.findings.all().under((audit, batch)).to_list().map((((_, _, number), it)) => {
    PublicFinding { finding: number, result: it.result, by: it.by, at: it.at, scan: it.scan }
  })
}

// Where a drawn batch stands, which is the result of its latest finding if it has one.
pub type Standing = matches | differs | paper_not_found | scan_unusable | unchecked
pub Standing is Json

table standing_of(latest: Result?) -> Standing {
  some(:matches)         => :matches
  some(:differs)         => :differs
  some(:paper_not_found) => :paper_not_found
  some(:scan_unusable)   => :scan_unusable
  none                   => :unchecked
}

claim every found: Result { standing_of(found).name == found.name }

pub data BatchReport is Json {
  batch: Text,
  ballots: Int,
  draws: List<Int>,
  result: Standing,
  findings: List<PublicFinding>,
}

spec fn is_report_on(state: State, audit: Text, shown: BatchReport, selected: Selected) -> Bool {
  shown.batch == selected.id
    and shown.ballots == selected.ballots
    and shown.draws == selected.draws
    and are_findings_of(state, audit, selected.id, shown.findings)
    and shown.result == standing_of(shown.findings.last()?.result)
}

fn report_on(state: State, audit: Text, selected: Selected) -> BatchReport {
  claim is_report_on(state, audit, result, selected)

  findings = public_findings(state, audit, selected.id)
  BatchReport {
    batch: selected.id,
    ballots: selected.ballots,
    draws: selected.draws,
    result: standing_of(findings.last()?.result),
    findings,
  }
}

// They're the same batches as in the selections, which are every drawn batch once.
pub fn batches_in(state: State, audit: Text) -> List<BatchReport> {
  spec selected = reports.selected_in(state, audit)
  claim result.size == selected.size
  claim every i, it in selected { is_report_on(state, audit, result[i], it) }

  reports.selected_in(state, audit).map(it => report_on(state, audit, it))
}

fn batches_in_box(state: State, audit: Text, box: Int) -> List<BatchReport> {
  own = reports.selected_in(state, audit).filter(it => reports.box_of(state, audit, it.id) == box)
  own.map(it => report_on(state, audit, it))
}

pub data Total is Json { batches: Int, draws: Int, ballots: Int }

fn total_of(batches: [BatchReport], standing: Standing) -> Total {
  own = batches.filter(it => it.result == standing)
  Total {
    batches: own.size,
    draws: own.sum(it => it.draws.size),
    ballots: own.sum(it => it.ballots),
  }
}

pub data Totals is Json {
  matches: Total,
  differs: Total,
  paper_not_found: Total,
  scan_unusable: Total,
  unchecked: Total,
}

fn totals_of(batches: [BatchReport]) -> Totals {
  Totals {
    matches: total_of(batches, :matches),
    differs: total_of(batches, :differs),
    paper_not_found: total_of(batches, :paper_not_found),
    scan_unusable: total_of(batches, :scan_unusable),
    unchecked: total_of(batches, :unchecked),
  }
}

pub data Report is Json {
  size: Int,
  batches: List<BatchReport>,
  totals: Totals,
  sign_offs: List<SignOffView>,
  signed_off: Bool,
}

// Which drawn batches a report has.
type Scope = whole_audit | box(Int) | no_such_box

fn scope_for(rank: Int, box: Text?) -> Scope {
  digits = box else return :whole_audit

  // The reply names no box, but whoever asks for each in turn learns where every drawn batch is.
  if not access.may_see_boxes(rank) { fail error.forbidden("only staff can ask about a box") }
  if digits.is_empty() or not digits.bytes.all(it => it.is_digit()) {
    fail error.bad_request("box must be a whole number from 0 up")
  }

  // A number that's too large to be stored is just one that no batch has.
  if digits.to_int() is some(number) { :box(number) } else { :no_such_box }
}

pub fn report(state: State, rank: Int, audit: Text, box: Text?) -> Report {
  scope = scope_for(rank, box)
  size = reports.sample_size(state, audit)
  batches: List<BatchReport> = match scope {
    :whole_audit => batches_in(state, audit)
    :box(number) => batches_in_box(state, audit, number)
    :no_such_box => []
  }

  rounds = state.sign_offs.all().under(audit).to_list()
  Report {
    size,
    totals: totals_of(batches),
    batches,
    sign_offs: rounds.map((((_, round), it)) => sign_offs.view(round, it)),
    signed_off: state.current_sign_off(audit) is not none,
  }
}

// An empty `box` isn't taken for none, or the whole audit's results could pass for one box's.
data Wanted { box: Text? }
Wanted is http.Query { null_is_none = false }

fn show(caller: SignedIn<Text>, request: Request, audit: Str, wanted: Wanted) -> Report {
  claim scan_files.read never called

  database.read(request, state => report(state, caller.role, audit, wanted.box))
}
