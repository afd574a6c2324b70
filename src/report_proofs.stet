// The proofs that the boxes' reports agree with the whole one. None of this code runs.
part of report

// Each number in a report's totals is the sum of some amount over its batches, so this covers them
// all. `boxes` has the box of each drawn batch once, and may have others.
pub proof fn boxes_add_up(state: State, audit: Text, boxes: [Int], amount: fn(BatchReport) -> Int) {
  spec whole = batches_in(state, audit)

  require boxes.all_distinct(box => box)
  require every it in whole { boxes.any(box => is_in_box(state, audit, it.batch, box)) }

  claim boxes.sum(box => those_in_box(state, audit, whole, box).sum(amount)) == whole.sum(amount)

  sum_by_rows_or_columns(
    whole,
    boxes,
    (it, box) => if is_in_box(state, audit, it.batch, box) { amount(it) } else { 0 },
    amount,
    box => those_in_box(state, audit, whole, box).sum(amount),
  )
}

spec fn are_reports_on(
  state: State,
  audit: Text,
  shown: [BatchReport],
  selected: [Selected],
) -> Bool {
  shown.size == selected.size
    and every i, it in selected { is_report_on(state, audit, shown[i], it) }
}

// Picking a box's batches and then reporting on them gives the same as the other way around.
proof fn may_filter_first(
  state: State,
  audit: Text,
  box: Int,
  selected: [Selected],
  whole: [BatchReport],
  shown: [BatchReport],
) {
  require are_reports_on(state, audit, whole, selected)
  require are_reports_on(
    state,
    audit,
    shown,
    selected.filter(it => is_in_box(state, audit, it.id, box)),
  )
  claim shown == those_in_box(state, audit, whole, box)

  if selected.last() is some(last) {
    rest = selected.size - 1
    if is_in_box(state, audit, last.id, box) {
      same_findings(
        state,
        state,
        audit,
        last.id,
        whole[rest].findings,
        shown[shown.size - 1].findings,
      )
      may_filter_first(state, audit, box, selected[..rest], whole[..rest], shown[..shown.size - 1])
    } else {
      may_filter_first(state, audit, box, selected[..rest], whole[..rest], shown)
    }
  }
}

pub spec fn findings_differ_only_in_notes(a: State, b: State) -> Bool {
  every key: (Text, Text, Int) {
    match (a.findings.row(key), b.findings.row(key)) {
      (some(x), some(y)) => x == Finding { ..y, note: x.note }
      (x, y) => x is none and y is none
    }
  }
}

// There's just one right way to show a batch's findings, whatever their notes are.
pub proof fn same_findings(
  a: State,
  b: State,
  audit: Text,
  batch: Text,
  xs: [PublicFinding],
  ys: [PublicFinding],
) {
  require findings_differ_only_in_notes(a, b)
  require are_findings_of(a, audit, batch, xs), are_findings_of(b, audit, batch, ys)
  claim identical(xs, ys)
}
