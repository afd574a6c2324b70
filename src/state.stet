// The stored data, and the rules that every change to it has to pass.
import server/saved_state { Tx }
import server/store
import ./access { Role }

pub type AuditName = Text where not it.is_blank() and it.char_count() <= 200

// One election's or one contest's spot check.
pub data Audit { name: AuditName }

pub type State { pub audits: store.Table<Text, Audit> = store.Table() }
pub State is store.Tables

pub const database = saved_state.Database<State>.new()

pub State is saved_state.Stored {
  keeps_members = true

  fn rules(before: State, after: State, edit tx: Tx) {
    // A new table won't compile until it's listed here.
    State { audits } = after

    is_supervisor = tx.role >= Role.supervisor.rank()
    by_supervisor = audits.all_changes(before.audits, (_, _, _) => is_supervisor)
    tx.guard_rule("only a supervisor changes an audit", by_supervisor)
  }
}
