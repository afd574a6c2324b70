// The lists of selected batches: one for observers, and one by box for the staff who fetch them.
// Both read each different scan once, so what they say of it is true at the time of asking.
import json { Json }
import server/http { Request, SignedIn }
import server/verbs { Verbs }
import ./access { Clerk }
import ./scan_files { Scan, ScanStatus }
import ./selected_batches { Selected, box_of, is_drawn_at, is_selected, sample_size, selected_in }
import ./state { State, database }

pub fn add_routes(edit router: http.Router<Text>) {
  router.with(http.Options { time_limit: 30m }, group => {
    group.read("GET /audits/:audit/selections", selections)
    group.read("GET /audits/:audit/retrieval-list", retrieval_list)
  })
}

data Selection { batch: Text, ballots: Int, draws: List<Int>, scan: ScanStatus, scan_sha256: Text? }
Selection is Json { writes_null = true }

spec fn was_read_as(scan: Scan?, status: ScanStatus) -> Bool {
  any scan_files.read(_, expected) returned reading {
    expected == scan
      and (status, reading) is (:intact, :intact(_)) | (:missing, :missing) | (:damaged, :damaged)
  }
}

// It shows that batch, with what a read of that batch's own scan found.
spec fn is_report_on(shown: Selection, selected: Selected) -> Bool {
  shown.batch == selected.id
    and shown.ballots == selected.ballots
    and shown.draws == selected.draws
    and shown.scan_sha256 == selected.scan?.sha256
    and was_read_as(selected.scan, shown.scan)
}

// Whatever became of its scan, no batch is left out or swapped for another.
spec fn are_reports_on(shown: [Selection], selected: [Selected]) -> Bool {
  shown.size == selected.size and every i, it in selected { is_report_on(shown[i], it) }
}

// Neither list reads a scan again, however many batches or boxes share it.
spec fn was_checked(scan: Scan?) -> Bool {
  any scan_files.read(_, earlier) returned _ { earlier == scan }
}

// What one request found of each scan. It's never kept for the next, which has to see any new harm.
type Verdicts = Map<Scan?, ScanStatus>

fn check_scans(request: Request, selected: [Selected]) -> Verdicts {
  claim before scan_files.read(_, scan) { not was_checked(scan) }
  claim if succeeds {
    every scan, status in result { was_read_as(scan, status) }
  }

  var verdicts = Verdicts()
  for it in selected {
    invariant every scan_files.read(_, scan) returned _ { verdicts.has(scan) }

    if not verdicts.has(it.scan) {
      verdicts[it.scan] = scan_files.read(request, it.scan).status()
    }
  }

  verdicts
}

fn report_on(selected: [Selected], verdicts: Verdicts) -> List<Selection> {
  selected.map(it => Selection {
    batch: it.id,
    ballots: it.ballots,
    draws: it.draws,
    scan: verdicts.get(it.scan) else panic("every listed batch's scan has been checked"),
    scan_sha256: it.scan?.sha256,
  })
}

data SelectionList is Json { size: Int, selections: List<Selection> }

fn selections(_: SignedIn<Text>, request: Request, audit: Str) -> SelectionList {
  claim before scan_files.read(_, scan) { not was_checked(scan) }
  claim if succeeds {
    any selected_in(_, of_audit) returned selected {
      of_audit == audit and are_reports_on(result.selections, selected)
    }
  }

  (size, selected) =
    database.read(request, state => (sample_size(state, audit), selected_in(state, audit)))
  SelectionList { size, selections: report_on(selected, check_scans(request, selected)) }
}

data Wanted is http.Query {
  // After a sample is enlarged, pass its earlier size to leave out what has been fetched already.
  after_draw: Size = 0,
  // Leaves out the batches that have a finding.
  unchecked: Bool = false,
}

data BoxList is Json { box: Int, batches: List<Selection> }
data RetrievalList is Json { size: Int, boxes: List<BoxList> }

data Fetch { box: Int, batches: List<Selected> }

spec fn is_first_drawn_after(state: State, audit: Text, id: Text, after_draw: Int) -> Bool {
  every number: Int {
    if is_drawn_at(state.draws, audit, id, number) { number > after_draw }
  }
}

spec fn is_wanted(state: State, audit: Text, id: Text, wanted: Wanted) -> Bool {
  is_first_drawn_after(state, audit, id, wanted.after_draw)
    and (not wanted.unchecked or state.is_unchecked(audit, id))
}

fn to_fetch(state: State, audit: Text, wanted: Wanted) -> List<Fetch> {
  // Each batch is under its own box, and no box is listed twice or for nothing.
  claim every fetch in result {
    every it in fetch.batches {
      is_selected(state, audit, it)
        and state.batches.row((audit, it.id))?.box == fetch.box
        and is_wanted(state, audit, it.id, wanted)
    }
  }

  claim result.all_distinct(fetch => fetch.box)
  claim every fetch in result {
    fetch.batches.size > 0 and fetch.batches.all_distinct(it => it.id)
  }

  // All that's left out is what an earlier draw had already selected, and on request what has a
  // finding.
  claim every number: Int {
    if state.draws.row((audit, number)) is some(draw)
        and is_wanted(state, audit, draw.batch, wanted) {
      any fetch in result {
        any it in fetch.batches { it.id == draw.batch }
      }
    }
  }

  listed = selected_in(state, audit).filter(it => {
    it.draws.all(draw => draw > wanted.after_draw)
      and (not wanted.unchecked or state.latest_finding(audit, it.id) is none)
  })

  prove every it in listed {
    is_selected(state, audit, it) and is_wanted(state, audit, it.id, wanted)
  }

  by_box(listed.map(it => Boxed { box: box_of(state, audit, it.id), batch: it }))
}

data Boxed { box: Int, batch: Selected }

fn by_box(boxed: [Boxed]) -> List<Fetch> {
  claim every fetch in result {
    every it in fetch.batches {
      any one in boxed { one.box == fetch.box and one.batch == it }
    }
  }

  claim every one in boxed {
    any fetch in result {
      any it in fetch.batches { it == one.batch }
    }
  }

  claim result.all_distinct(fetch => fetch.box)
  claim every fetch in result { fetch.batches.size > 0 }
  claim if boxed.all_distinct(one => one.batch.id) {
    every fetch in result { fetch.batches.all_distinct(it => it.id) }
  }

  sorted = boxed.sorted_by(one => (one.box, one.batch.id[..]))
  proof permutation_distinct(sorted, boxed, one => one.batch.id)
  groups = sorted.group_by(one => one.box)
  prove every box, own in groups { identical(own, sorted.filter(one => one.box == box)) }
  prove if sorted.all_distinct(one => one.batch.id) {
    every _, own in groups { own.all_distinct(one => one.batch.id) }
  }

  groups.map((box, own) => Fetch { box, batches: own.map(one => one.batch) })
}

spec fn are_lists_of(shown: [BoxList], fetches: [Fetch]) -> Bool {
  shown.size == fetches.size and every i, fetch in fetches {
    shown[i].box == fetch.box and are_reports_on(shown[i].batches, fetch.batches)
  }
}

fn inspect_boxes(request: Request, fetches: [Fetch]) -> List<BoxList> {
  claim if succeeds { are_lists_of(result, fetches) }

  verdicts = check_scans(request, fetches.flat_map(it => it.batches))
  fetches.map(it => BoxList { box: it.box, batches: report_on(it.batches, verdicts) })
}

fn retrieval_list(_: Clerk, request: Request, audit: Str, wanted: Wanted) -> RetrievalList {
  claim before scan_files.read(_, scan) { not was_checked(scan) }
  claim if succeeds {
    any to_fetch(_, of_audit, as_wanted) returned fetches {
      of_audit == audit and as_wanted == wanted and are_lists_of(result.boxes, fetches)
    }
  }

  (size, fetches) =
    database.read(request, state => { (sample_size(state, audit), to_fetch(state, audit, wanted)) })

  RetrievalList { size, boxes: inspect_boxes(request, fetches) }
}
