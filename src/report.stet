// The report of what the checks have found. Observers get it, so it has no box and no note, and
// only staff may narrow it to one box. It reads no scan: what it says of one is what each finding
// recorded.
part report_proofs

import error
import json { Json }
import server/http { Request, SignedIn }
import server/verbs { Verbs }
import ./access { Role }
import ./scan_files { ScanStatus }
import ./selected_batches { Selected, box_of, selected_in }
import ./sign_offs { SignOffView }
import ./state { Finding, Result, State, database }

pub fn add_routes(edit router: http.Router<Text>) { router.read("GET /audits/:audit/report", show) }

// An empty `box` isn't taken for none, or the whole audit's results could pass for one box's.
data Wanted { box: Text? }
Wanted is http.Query { null_is_none = false }

fn show(caller: SignedIn<Text>, request: Request, audit: Str, wanted: Wanted) -> Report {
  claim scan_files.read never called
  claim if succeeds {
    any report_for(_, rank, of_audit, box) returned made {
      rank == caller.role and of_audit == audit and box == wanted.box and result == made
    }
  }

  database.read(request, state => report_for(state, caller.role, audit, wanted.box))
}

pub data Report is Json {
  size: Int,
  batches: List<BatchReport>,
  totals: Totals,
  sign_offs: List<SignOffView>,
  signed_off: Bool,
}

pub fn report_for(state: State, rank: Int, audit: Text, box: Text?) -> Report {
  claim if box is not none and rank < Role.clerk.rank() { fails }
  claim if succeeds { are_totals_of(result.totals, result.batches) }
  claim if succeeds and box is none { result.batches == batches_in(state, audit) }
  claim if succeeds and box is some(digits) and digits.to_int() is some(number) {
    result.batches == batches_in_box(state, audit, number)
  }

  scope = scope_for(rank, box)
  state.check_is_seeded(audit)
  match scope {
    :whole_audit => report_with(state, audit, batches_in(state, audit))
    :box(number) => report_with(state, audit, batches_in_box(state, audit, number))
    :no_such_box => report_with(state, audit, [])
  }
}

// Which drawn batches a report has.
type Scope = whole_audit | box(Int) | no_such_box

fn scope_for(rank: Int, box: Text?) -> Scope {
  digits = box else return :whole_audit

  // The reply names no box, but whoever asks for each in turn learns where every drawn batch is.
  if not access.may_see_boxes(rank) { fail error.forbidden("only staff can ask about a box") }
  if digits.is_empty() or not digits.bytes.all(it => it.is_digit()) {
    fail error.bad_request("box must be a whole number from 0 up")
  }

  // A number that's too large to be stored is just one that no batch has.
  if digits.to_int() is some(number) { :box(number) } else { :no_such_box }
}

fn report_with(state: State, audit: Text, take batches: List<BatchReport>) -> Report {
  rounds = state.sign_offs.all().under(audit).to_list()
  Report {
    size: state.sample_size(audit),
    totals: totals_of(batches),
    batches,
    sign_offs: rounds.map((((_, round), it)) => sign_offs.view(round, it)),
    signed_off: state.current_sign_off(audit) is not none,
  }
}

// They're the same batches as in the selections, which are every drawn batch once.
pub fn batches_in(state: State, audit: Text) -> List<BatchReport> {
  spec selected = selected_in(state, audit)
  claim result.size == selected.size
  claim every i, it in selected { is_report_on(state, audit, result[i], it) }
  claim result.all_distinct(it => it.batch)

  selected_in(state, audit).map(it => report_on(state, audit, it))
}

spec fn is_in_box(state: State, audit: Text, batch: Text, box: Int) -> Bool {
  state.batches.row((audit, batch)) is some(it) and it.box == box
}

spec fn those_in_box(state: State, audit: Text, whole: [BatchReport], box: Int) -> [BatchReport] {
  whole.filter(it => is_in_box(state, audit, it.batch, box))
}

// Each is as in the whole report, and they keep their order.
fn batches_in_box(state: State, audit: Text, box: Int) -> List<BatchReport> {
  claim if batches_in(state, audit) returns whole {
    result == those_in_box(state, audit, whole, box)
  }

  // A drawn batch comes once in its own box's report, and never in another's.
  claim every number: Int {
    if state.draws.row((audit, number)) is some(draw) {
      state.batches.row((audit, draw.batch)) is some(own)
        and result.count(it => it.batch == draw.batch) == Int(own.box == box)
    }
  }

  selected = selected_in(state, audit)
  own = selected.filter(it => box_of(state, audit, it.id) == box)
  shown = own.map(it => report_on(state, audit, it))

  prove own.all_distinct(it => it.id)
  prove shown.all_distinct(it => it.batch)
  prove identical(own, selected.filter(it => is_in_box(state, audit, it.id, box)))
  prove if batches_in(state, audit) returns whole {
    shown == those_in_box(state, audit, whole, box)
  } by {
    if batches_in(state, audit) returns whole {
      may_filter_first(state, audit, box, selected, whole, shown)
    }
  }

  shown
}

pub data BatchReport is Json {
  batch: Text,
  ballots: Int,
  draws: List<Int>,
  result: Standing,
  findings: List<PublicFinding>,
}

spec fn is_report_on(state: State, audit: Text, shown: BatchReport, selected: Selected) -> Bool {
  shown.batch == selected.id
    and shown.ballots == selected.ballots
    and shown.draws == selected.draws
    and are_findings_of(state, audit, selected.id, shown.findings)
    and shown.result == standing_of(shown.findings.last()?.result)
}

fn report_on(state: State, audit: Text, selected: Selected) -> BatchReport {
  claim is_report_on(state, audit, result, selected)

  findings = public_findings(state, audit, selected.id)
  BatchReport {
    batch: selected.id,
    ballots: selected.ballots,
    draws: selected.draws,
    result: standing_of(findings.last()?.result),
    findings,
  }
}

// Where a drawn batch stands, which is the result of its latest finding if it has one.
pub type Standing = matches | differs | paper_not_found | scan_unusable | unchecked
pub Standing is Json

table standing_of(latest: Result?) -> Standing {
  some(:matches)         => :matches
  some(:differs)         => :differs
  some(:paper_not_found) => :paper_not_found
  some(:scan_unusable)   => :scan_unusable
  none                   => :unchecked
}

claim every found: Result { standing_of(found).name == found.name }

pub data PublicFinding is Json {
  finding: Int,
  result: Result,
  by: Text,
  at: Moment,
  scan: ScanStatus,
}

spec fn is_view_of(shown: PublicFinding, saved: Finding?) -> Bool {
  saved is some(it)
    and shown.result == it.result
    and shown.by == it.by
    and shown.at == it.at
    and shown.scan == it.scan
}

// They're all of that batch's findings and no others, oldest first.
pub spec fn are_findings_of(
  state: State,
  audit: Text,
  batch: Text,
  shown: [PublicFinding],
) -> Bool {
  every it in shown {
    is_view_of(it, state.findings.row((audit, batch, it.finding)))
  }
    and every number: Int {
      if state.findings.row((audit, batch, number)) is not none {
        any it in shown { it.finding == number }
      }
    }
    and every j, later in shown {
      every i in 0..j { shown[i].finding < later.finding }
    }
}

pub fn public_findings(state: State, audit: Text, batch: Text) -> List<PublicFinding> {
  claim are_findings_of(state, audit, batch, result)

  state.findings.all().under((audit, batch)).to_list().map((((_, _, number), it)) => {
    PublicFinding { finding: number, result: it.result, by: it.by, at: it.at, scan: it.scan }
  })
}

pub data Total is Json { batches: Int, draws: Int, ballots: Int }

spec fn is_total_of(total: Total, batches: [BatchReport], standing: Standing) -> Bool {
  total.batches == batches.sum(it => if it.result == standing { 1 } else { 0 })
    and total.draws == batches.sum(it => if it.result == standing { it.draws.size } else { 0 })
    and total.ballots == batches.sum(it => if it.result == standing { it.ballots } else { 0 })
}

fn total_of(batches: [BatchReport], standing: Standing) -> Total {
  claim is_total_of(result, batches, standing)

  own = batches.filter(it => it.result == standing)
  Total {
    batches: own.size,
    draws: own.sum(it => it.draws.size),
    ballots: own.sum(it => it.ballots),
  }
}

pub data Totals is Json {
  matches: Total,
  differs: Total,
  paper_not_found: Total,
  scan_unusable: Total,
  unchecked: Total,
}

spec fn are_totals_of(totals: Totals, batches: [BatchReport]) -> Bool {
  is_total_of(totals.matches, batches, :matches)
    and is_total_of(totals.differs, batches, :differs)
    and is_total_of(totals.paper_not_found, batches, :paper_not_found)
    and is_total_of(totals.scan_unusable, batches, :scan_unusable)
    and is_total_of(totals.unchecked, batches, :unchecked)
}

fn totals_of(batches: [BatchReport]) -> Totals {
  claim are_totals_of(result, batches)

  Totals {
    matches: total_of(batches, :matches),
    differs: total_of(batches, :differs),
    paper_not_found: total_of(batches, :paper_not_found),
    scan_unusable: total_of(batches, :scan_unusable),
    unchecked: total_of(batches, :unchecked),
  }
}
