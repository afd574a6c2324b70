// The stored data, and the rules that every change to it has to pass.
import error
import server/saved_state { Tx }
import server/store
import ./access { Role }
import ./manifest { Ballots, max_batches }
import ./scan_files { Scan }

pub type AuditName = Text where not it.is_blank() and it.char_count() <= 200

// One election's or one contest's spot check.
pub data Audit { name: AuditName }

pub type BoxNumber = Int where it >= 0

pub data Batch { ballots: Ballots, box: BoxNumber, scan: Scan? = none }

// "P1" and "p1" would be one batch entered twice, which would double its chance.
pub data BatchIndexes { id_in_lower_case: store.Index<(Text, Text)> }

pub BatchIndexes is store.Indexes<(Text, Text), Batch> {
  fn add_keys(edit self, key: (Text, Text), _batch: Batch) {
    @id_in_lower_case.add_unique((key.0, key.1.lower_ascii()))
  }
}

pub type State {
  pub audits: store.Table<Text, Audit> = store.Table(),
  // By audit and batch id.
  pub batches: store.Table<(Text, Text), Batch, store.InMemory, BatchIndexes> = store.Table(),
}

pub State is store.Tables

pub const database = saved_state.Database<State>.new()

pub fn State.audit(self, id: Str) -> Audit { error.found(@audits.get(id)) }

pub fn State.batch(self, audit: Str, id: Str) -> Batch { error.found(@batches.get((audit, id))) }

pub State is saved_state.Stored {
  keeps_members = true

  fn rules(before: State, after: State, edit tx: Tx) {
    // A new table won't compile until it's listed here.
    State { audits, batches } = after

    is_supervisor = tx.role >= Role.supervisor.rank()
    by_supervisor = audits.all_changes(before.audits, (_, _, _) => is_supervisor)
    tx.guard_rule("only a supervisor changes an audit", by_supervisor)

    by_staff = batches.all_changes(before.batches, (_, _, _) => tx.role >= Role.clerk.rank())
    tx.guard_rule("only staff change a batch", by_staff)

    within_limit = batches.all_changes(before.batches, ((audit, _), _, _) => {
      batches.count_under(audit) <= max_batches
    })

    tx.guard_rule("a manifest's size is limited", within_limit, message: "The manifest is full.")
  }
}
