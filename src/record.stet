// A round's record, which says how each drawn batch stood at a sign-off. It's written once and then
// stored, so that not even a later release changes it.
import ./scan_files { ScanStatus }
import ./selected_batches { Selected, is_selected, selected_in }
import ./state { Result, State }

// A drawn batch, with the number, result and scan of the finding that counts.
pub data Line { batch: Selected, finding: Int, result: Result, scan: ScanStatus }

spec fn has_latest_finding(state: State, audit: Text, line: Line) -> Bool {
  state.findings.row((audit, line.batch.id, line.finding)) is some(finding)
    and line.result == finding.result
    and line.scan == finding.scan
    and every later: Int {
      if later > line.finding { state.findings.row((audit, line.batch.id, later)) is none }
    }
}

// The record as it would be now, in the manifest's order. It's none while a drawn batch has no
// finding.
pub fn lines_of(state: State, audit: Text) -> List<Line>? {
  // It has every drawn batch once, and no other.
  claim if result is some(listed) {
    listed.all_distinct(line => line.batch.id) and every line in listed {
      is_selected(state, audit, line.batch) and has_latest_finding(state, audit, line)
    }
  }

  claim every drawn_at: Int {
    if result is some(listed) and state.draws.row((audit, drawn_at)) is some(draw) {
      any line in listed { line.batch.id == draw.batch }
    }
  }

  claim if result is some(listed) {
    every j, later in listed {
      every i in 0..j { listed[i].batch.id <= later.batch.id }
    }
  }

  claim if result is none {
    any drawn_at: Int {
      state.draws.row((audit, drawn_at)) is some(draw) and state.is_unchecked(audit, draw.batch)
    }
  }

  var lines = List<Line>()
  for batch in selected_in(state, audit) {
    prove state.draws.row((audit, batch.draws[0]))?.batch == batch.id
    (number, finding) = try state.latest_finding(audit, batch.id)
    lines.push(Line { batch, finding: number, result: finding.result, scan: finding.scan })
  }

  lines.sorted_by(line => line.batch.id[..])
}

const heading = "batch,ballots,scan_sha256,times_drawn,finding,result,scan\n"

spec fn csv_line(line: Line) -> [u8] {
  scan_hash = if line.batch.scan is some(scan) { scan.sha256.bytes } else { [] }
  as_in_manifest =
    line.batch.id.bytes + [','] + signed_decimal(line.batch.ballots) + [','] + scan_hash
  numbers = signed_decimal(line.batch.draws.size) + [','] + signed_decimal(line.finding)
  verdicts = line.result.name.bytes + [','] + line.scan.name.bytes
  as_in_manifest + [','] + numbers + [','] + verdicts + ['\n']
}

pub fn csv_of(lines: [Line]) -> Text {
  claim result == heading.bytes + lines.flat_map(line => csv_line(line))

  var csv: Text = heading
  for line in lines {
    batch = line.batch
    csv += "{batch.id},{batch.ballots},{batch.scan?.sha256 else ""},{batch.draws.size},"
    csv += "{line.finding},{line.result.name},{line.scan.name}\n"
  }

  csv
}
