// The batches that an audit's sample has selected. The lists, the report and a round's record are
// all made from these.
import ./scan_files { Scan }
import ./state { Draws, State, is_drawn_at }

// A batch, and the numbers of the draws that fell on it. It has no box, since observers get it.
pub data Selected { id: Text, ballots: Int, scan: Scan?, draws: List<Int> }

spec fn are_draws_of(draws: Draws, audit: Text, id: Text, numbers: [Int]) -> Bool {
  numbers.size > 0
    and numbers.all_distinct(number => number)
    and every number: Int { numbers.has(number) == is_drawn_at(draws, audit, id, number) }
}

// It's a drawn batch, with its own size and scan, and just its own draws, each once.
pub spec fn is_selected(state: State, audit: Text, it: Selected) -> Bool {
  state.batches.row((audit, it.id)) is some(batch)
    and it.ballots == batch.ballots
    and it.scan == batch.scan
    and are_draws_of(state.draws, audit, it.id, it.draws)
}

// Returns the sample's batches in the order of their first draws.
pub fn selected_in(state: State, audit: Text) -> List<Selected> {
  claim every it in result { is_selected(state, audit, it) }
  claim result.all_distinct(it => it.id)
  claim every number: Int {
    if state.draws.row((audit, number)) is some(draw) {
      any it in result { it.id == draw.batch }
    }
  }

  // The order and the draws come from that table alone.
  spec drawn = draws_by_batch(state.draws, audit)
  claim result.size == drawn.size
  claim every i, it in result { it.id == drawn[i].0 and it.draws == drawn[i].1 }

  draws_by_batch(state.draws, audit).map(((id, draws)) => {
    batch = state.batches.get((audit, id)) else panic("a drawn batch is in the frozen manifest")
    Selected { id, ballots: batch.ballots, scan: batch.scan, draws }
  })
}

pub fn draws_by_batch(draws: Draws, audit: Text) -> List<(Text, List<Int>)> {
  claim every (id, numbers) in result { are_draws_of(draws, audit, id, numbers) }
  claim result.all_distinct(it => it.0)
  claim every number: Int {
    if draws.row((audit, number)) is some(draw) {
      any it in result { it.0 == draw.batch }
    }
  }

  rows = draws.all().under(audit).to_list()
  prove every row in rows { is_drawn_at(draws, audit, row.1.batch, row.0.1) }
  prove every number: Int {
    if draws.row((audit, number)) is some(draw) { rows.has(((audit, number), draw)) }
  }

  prove rows.all_distinct(row => row.0.1)
  groups = rows.group_by(row => row.1.batch)
  prove every id, own in groups { identical(own, rows.filter(row => row.1.batch == id)) }
  prove every _, own in groups { own.all_distinct(row => row.0.1) }
  prove every id, own in groups {
    every row in own { is_drawn_at(draws, audit, id, row.0.1) }
  }

  prove every id, own in groups {
    every number: Int {
      if is_drawn_at(draws, audit, id, number) {
        any row in own { row.0.1 == number }
      }
    }
  }

  groups.map((id, own) => (id, own.map(row => row.0.1)))
}

pub fn box_of(state: State, audit: Str, id: Str) -> Int {
  state.batches.get((audit, id))?.box else panic("a drawn batch is in the frozen manifest")
}
