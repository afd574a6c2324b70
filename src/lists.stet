// The lists of selected batches: one for observers, and one by box for the staff who fetch them.
// Both read each different scan once, so what they say of it is true at the time of asking.
import json { Json }
import server/http { Request, SignedIn }
import server/verbs { Verbs }
import ./access { Clerk }
import ./scan_files { Scan, ScanStatus, was_read_as }
import ./selected_batches { Selected, box_of, is_selected, selected_in }
import ./state { State, database, is_drawn_at }

pub fn add_routes(edit router: http.Router<Text>) {
  router.with(http.Options { time_limit: 30m }, group => {
    group.read("GET /audits/:audit/selections", selections)
    group.read("GET /audits/:audit/retrieval-list", retrieval_list)
  })
}

// A selected batch as either list sends it, with the verdict on its scan.
data Selection { batch: Text, ballots: Int, draws: List<Int>, scan: ScanStatus, scan_sha256: Text? }
Selection is Json { writes_null = true }

// It shows that batch, with what a read of that batch's own scan found.
spec fn is_selection_of(shown: Selection, selected: Selected) -> Bool {
  shown.batch == selected.id
    and shown.ballots == selected.ballots
    and shown.draws == selected.draws
    and shown.scan_sha256 == selected.scan?.sha256
    and was_read_as(selected.scan, shown.scan)
}

// Whatever became of its scan, no batch is left out or swapped for another.
spec fn are_selections_of(shown: [Selection], selected: [Selected]) -> Bool {
  shown.size == selected.size and every i, it in selected { is_selection_of(shown[i], it) }
}

// Neither list reads a scan again, however many batches or boxes share it.
spec fn was_checked(scan: Scan?) -> Bool {
  any scan_files.read(_, earlier) returned _ { earlier == scan }
}

// What one request found of each scan. It's never kept for the next, which has to see any new harm.
type Verdicts = Map<Scan?, ScanStatus>

fn check_scans(request: Request, selected: [Selected]) -> Verdicts {
  claim before scan_files.read(_, scan) { not was_checked(scan) }
  claim if succeeds {
    every scan, status in result { was_read_as(scan, status) }
  }

  var verdicts = Verdicts()
  for it in selected {
    invariant every scan_files.read(_, scan) returned _ { verdicts.has(scan) }

    if not verdicts.has(it.scan) {
      verdicts[it.scan] = scan_files.read(request, it.scan).status()
    }
  }

  verdicts
}

fn selections_of(selected: [Selected], verdicts: Verdicts) -> List<Selection> {
  selected.map(it => Selection {
    batch: it.id,
    ballots: it.ballots,
    draws: it.draws,
    scan: verdicts.get(it.scan) else panic("every listed batch's scan has been checked"),
    scan_sha256: it.scan?.sha256,
  })
}

// Returns the sample's size and its batches.
pub fn required_sample(state: State, audit: Text) -> (Int, List<Selected>) {
  state.check_is_seeded(audit)
  (state.sample_size(audit), selected_in(state, audit))
}

data SelectionList is Json { size: Int, selections: List<Selection> }

fn selections(_: SignedIn<Text>, request: Request, audit: Str) -> SelectionList {
  claim before scan_files.read(_, scan) { not was_checked(scan) }
  claim if succeeds {
    any selected_in(_, of_audit) returned selected {
      of_audit == audit and are_selections_of(result.selections, selected)
    }
  }

  (size, selected) = database.read(request, state => required_sample(state, audit))
  SelectionList { size, selections: selections_of(selected, check_scans(request, selected)) }
}

data Wanted is http.Query {
  // After a sample is enlarged, pass its earlier size to leave out what has been fetched already.
  after_draw: Size = 0,
  // Leaves out the batches that have a finding.
  unchecked: Bool = false,
}

// A box and its wanted batches, as the stored data has them.
data BoxToFetch { box: Int, batches: List<Selected> }

spec fn is_first_drawn_after(state: State, audit: Text, id: Text, after_draw: Int) -> Bool {
  every number: Int {
    if is_drawn_at(state.draws, audit, id, number) { number > after_draw }
  }
}

spec fn is_wanted(state: State, audit: Text, id: Text, wanted: Wanted) -> Bool {
  is_first_drawn_after(state, audit, id, wanted.after_draw)
    and (not wanted.unchecked or state.is_unchecked(audit, id))
}

fn boxes_to_fetch(state: State, audit: Text, wanted: Wanted) -> List<BoxToFetch> {
  // Each batch is under its own box, and no box is listed twice or for nothing.
  claim every group in result {
    every it in group.batches {
      is_selected(state, audit, it)
        and state.batches.row((audit, it.id))?.box == group.box
        and is_wanted(state, audit, it.id, wanted)
    }
  }

  claim result.all_distinct(group => group.box)
  claim every group in result {
    group.batches.size > 0 and group.batches.all_distinct(it => it.id)
  }

  // All that's left out is what an earlier draw had already selected, and on request what has a
  // finding.
  claim every number: Int {
    if state.draws.row((audit, number)) is some(draw)
        and is_wanted(state, audit, draw.batch, wanted) {
      any group in result {
        any it in group.batches { it.id == draw.batch }
      }
    }
  }

  listed = selected_in(state, audit).filter(it => {
    it.draws.all(draw => draw > wanted.after_draw)
      and (not wanted.unchecked or state.latest_finding(audit, it.id) is none)
  })

  prove every it in listed {
    is_selected(state, audit, it) and is_wanted(state, audit, it.id, wanted)
  }

  group_by_box(listed.map(it => BatchWithBox { box: box_of(state, audit, it.id), batch: it }))
}

data BatchWithBox { box: Int, batch: Selected }

fn group_by_box(batches: [BatchWithBox]) -> List<BoxToFetch> {
  claim every group in result {
    every it in group.batches {
      any one in batches { one.box == group.box and one.batch == it }
    }
  }

  claim every one in batches {
    any group in result {
      any it in group.batches { it == one.batch }
    }
  }

  claim result.all_distinct(group => group.box)
  claim every group in result { group.batches.size > 0 }
  claim if batches.all_distinct(one => one.batch.id) {
    every group in result { group.batches.all_distinct(it => it.id) }
  }

  sorted = batches.sorted_by(one => (one.box, one.batch.id[..]))
  proof permutation_distinct(sorted, batches, one => one.batch.id)
  groups = sorted.group_by(one => one.box)
  prove every box, own in groups { identical(own, sorted.filter(one => one.box == box)) }
  prove if sorted.all_distinct(one => one.batch.id) {
    every _, own in groups { own.all_distinct(one => one.batch.id) }
  }

  groups.map((box, own) => BoxToFetch { box, batches: own.map(one => one.batch) })
}

// A box as it's sent, with the verdict on each batch's scan.
data BoxView is Json { box: Int, batches: List<Selection> }

spec fn are_views_of(shown: [BoxView], boxes: [BoxToFetch]) -> Bool {
  shown.size == boxes.size and every i, group in boxes {
    shown[i].box == group.box and are_selections_of(shown[i].batches, group.batches)
  }
}

fn check_scans_in_boxes(request: Request, boxes: [BoxToFetch]) -> List<BoxView> {
  claim if succeeds { are_views_of(result, boxes) }

  verdicts = check_scans(request, boxes.flat_map(it => it.batches))
  boxes.map(it => BoxView { box: it.box, batches: selections_of(it.batches, verdicts) })
}

data RetrievalList is Json { size: Int, boxes: List<BoxView> }

fn retrieval_list(_: Clerk, request: Request, audit: Str, wanted: Wanted) -> RetrievalList {
  claim before scan_files.read(_, scan) { not was_checked(scan) }
  claim if succeeds {
    any boxes_to_fetch(_, of_audit, as_wanted) returned boxes {
      of_audit == audit and as_wanted == wanted and are_views_of(result.boxes, boxes)
    }
  }

  (size, boxes) = database.read(request, state => {
    state.check_is_seeded(audit)
    (state.sample_size(audit), boxes_to_fetch(state, audit, wanted))
  })

  RetrievalList { size, boxes: check_scans_in_boxes(request, boxes) }
}
