// Checks the lookups for shared scans against a slow, plain model.

const batch = Batch { ballots: 10, box: 1 }

// These are in the manifest's order, which isn't by number, by length or without regard to case.
const ids: List<Text> = ["P1", "P1-a", "P10", "P2", "a"]
const audit_ids: List<Text> = ["a", "ab"]

type Sheet = Int where 0 <= it < 2
type Change = upload(Sheet) | add_without_scan | remove
data Step { audit: Int where 0 <= it < 2, batch: Int where 0 <= it < 5, change: Change }

test "shared scans agree with a plain search, after any uploads and removals" (steps: List<Step>) {
  var state = State {}
  var sheets = List.filled(audit_ids.size, List<Sheet?>.filled(ids.size, none))
  for step in steps {
    key = (audit_ids[step.audit], ids[step.batch])
    sheets[step.audit][step.batch] = if step.change is :upload(sheet) { sheet } else { none }
    match step.change {
      :upload(sheet) => state.batches.put(key, Batch { ..batch, scan: Scan.of("sheet {sheet}") })
      :add_without_scan => state.batches.put(key, batch)
      :remove => state.batches.remove(key)
    }

    for a, audit in audit_ids {
      for i, id in ids {
        var others = List<Text>()
        for j, other in ids {
          if j != i and sheets[a][i] is not none and sheets[a][j] == sheets[a][i] {
            others.push(other)
          }
        }

        expect state.same_scan_as(audit, id) == others.first()
      }

      expect state.manifest(audit).batches_with_shared_scans()
        == ids.count(id => state.same_scan_as(audit, id) is not none)
    }
  }
}
