// A round's record, which says how each drawn batch stood at a sign-off. It's written once and then
// stored, so that not even a later release changes it.
import codec
import sha256
import ./reports { Selected }
import ./scan_files { ScanStatus }
import ./state { Result, State }

// A drawn batch, with the number, result and scan of the finding that counts.
pub data Line { batch: Selected, finding: Int, result: Result, scan: ScanStatus }

// The record as it would be now, in the manifest's order. It's none while a drawn batch has no
// finding.
pub fn lines_of(state: State, audit: Text) -> List<Line>? {
  var lines = List<Line>()
  for batch in reports.selected_in(state, audit) {
    (number, finding) = try state.latest_finding(audit, batch.id)
    lines.push(Line { batch, finding: number, result: finding.result, scan: finding.scan })
  }

  lines.sorted_by(line => line.batch.id[..])
}

pub fn csv_of(lines: [Line]) -> Text {
  var csv: Text = "batch,ballots,scan_sha256,times_drawn,finding,result,scan\n"
  for line in lines {
    batch = line.batch
    csv += "{batch.id},{batch.ballots},{batch.scan?.sha256 else ""},{batch.draws.size},"
    csv += "{line.finding},{line.result.name},{line.scan.name}\n"
  }

  csv
}

pub fn hash(csv: Str) -> Text { codec.hex(sha256.sha256(csv)) }
