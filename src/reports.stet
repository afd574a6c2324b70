// The lists of selected batches: one for observers, and one by box for the staff who fetch them.
// Both read every selected scan, so what they say of it is true at the time of asking.
import json { Json }
import server/http { Request, SignedIn }
import server/verbs { Verbs }
import ./access { Clerk }
import ./scan_files
import ./state { Batch, State, database }

pub fn add_routes(edit router: http.Router<Text>) {
  router.with(http.Options { time_limit: 30m }, group => {
    group.read("GET /audits/:audit/selections", selections)
    group.read("GET /audits/:audit/retrieval-list", retrieval_list)
  })
}

// A batch, and the numbers of the draws that fell on it.
data Selected { id: Text, batch: Batch, draws: List<Int> }

// Returns the sample's size, and its batches in the order of their first draws.
fn selected_in(state: State, audit: Str) -> (Int, List<Selected>) {
  _ = state.seeding(audit)
  var draws_of = Map<Text, List<Int>>()
  for row in state.draws.all().under(audit) {
    draws_of.get_or_insert(row.value().batch, []).push(row.key().1)
  }

  selected = draws_of.map((id, draws) => {
    batch = state.batches.get((audit, id)) else panic("a drawn batch is in the frozen manifest")
    Selected { id, batch, draws }
  })

  (state.draws.count_under(audit), selected)
}

type ScanStatus = intact | missing | damaged
ScanStatus is Json

data Selection { batch: Text, ballots: Int, draws: List<Int>, scan: ScanStatus, scan_sha256: Text? }
Selection is Json { writes_null = true }

fn inspect(request: Request, selected: Selected) -> Selection {
  Selection {
    batch: selected.id,
    ballots: selected.batch.ballots,
    draws: selected.draws,
    scan: match scan_files.read(request, selected.batch.scan) {
      :intact(_) => :intact
      :missing => :missing
      :damaged => :damaged
    },
    scan_sha256: selected.batch.scan?.sha256,
  }
}

data SelectionList is Json { size: Int, selections: List<Selection> }

fn selections(_: SignedIn<Text>, request: Request, audit: Str) -> SelectionList {
  (size, selected) = database.read(request, state => selected_in(state, audit))
  SelectionList { size, selections: selected.map(it => inspect(request, it)) }
}

// After a sample is enlarged, pass its earlier size to leave out what has been fetched already.
data Wanted is http.Query { after_draw: Size = 0 }

data BoxList is Json { box: Int, batches: List<Selection> }
data RetrievalList is Json { size: Int, boxes: List<BoxList> }

fn retrieval_list(_: Clerk, request: Request, audit: Str, wanted: Wanted) -> RetrievalList {
  (size, selected) = database.read(request, state => selected_in(state, audit))
  to_fetch = selected.filter(it => it.draws.all(draw => draw > wanted.after_draw))
  by_box = to_fetch.sorted_by(it => (it.batch.box, it.id[..])).group_by(it => it.batch.box)
  boxes =
    by_box.map((box, batches) => BoxList { box, batches: batches.map(it => inspect(request, it)) })
  RetrievalList { size, boxes }
}
