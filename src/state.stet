// The stored data, and the rules that every change to it has to pass.
import error
import json { Json }
import server/saved_state { Tx }
import server/store
import ./access { Role }
import ./draw { Draw, SampleSize, Seed }
import ./manifest { Ballots, Entry, Manifest }
import ./rules
import ./scan_files { Scan, ScanStatus }

pub type AuditName = Text where not it.is_blank() and it.char_count() <= 200

// One election's or one contest's spot check.
pub data Audit { name: AuditName, freeze: Freeze? = none, seeding: Seeding? = none }

pub type BallotCount = Int where it >= 1

// What the supervisor committed to. `by` is a name, so that it outlasts the account.
pub data Freeze { manifest_sha256: Text, ballots: BallotCount, by: Text, at: Moment }

pub data Seeding { seed: Seed, by: Text, at: Moment }

pub type BoxNumber = Int where it >= 0

pub data Batch { ballots: Ballots, box: BoxNumber, scan: Scan? = none }

pub data BatchIndexes {
  // "P1" and "p1" would be one batch entered twice, which would double its chance.
  id_in_lower_case: store.Index<(Text, Text)>,
  scan_sha256: store.Index<(Text, Text)>,
}

pub BatchIndexes is store.Indexes<(Text, Text), Batch> {
  fn add_keys(edit self, key: (Text, Text), batch: Batch) {
    @id_in_lower_case.add_unique((key.0, key.1.lower_ascii()))
    if batch.scan is some(scan) { @scan_sha256.add((key.0, scan.sha256)) }
  }
}

pub data DrawIndexes { batch: store.Index<(Text, Text)> }

pub DrawIndexes is store.Indexes<(Text, Int), Draw> {
  fn add_keys(edit self, key: (Text, Int), draw: Draw) { @batch.add((key.0, draw.batch)) }
}

// What a check of the paper showed. Comparing it with the scan takes an intact one.
pub table Result  | needs_intact_scan: Bool {
  matches         | true
  differs         | true
  paper_not_found | false
  scan_unusable   | false
}

pub Result is Json

// A note may name a box, so it's only for staff.
pub type Note = Text
  where not it.is_blank() and it.char_count() <= 1_000,
    "can't be blank or have over 1,000 characters"

// `scan` is how the batch's scan was when this was recorded.
pub data Finding { result: Result, note: Note?, by: Text, at: Moment, scan: ScanStatus }

// `size` and `findings` are how many draws and findings the audit had then.
pub data SignOff { size: Int, findings: Int, record_sha256: Text, by: Text, at: Moment }

pub type Batches = store.Table<(Text, Text), Batch, store.InMemory, BatchIndexes>
pub type Draws = store.Table<(Text, Int), Draw, store.InMemory, DrawIndexes>

pub type State {
  pub audits: store.Table<Text, Audit> = store.Table(),
  // By audit and batch id.
  pub batches: Batches = store.Table(),
  // By audit and the draw's number, from 1. They could be worked out again, but are kept as a
  // record.
  pub draws: Draws = store.Table(),
  // By audit, batch id and the finding's number, from 1.
  pub findings: store.Table<(Text, Text, Int), Finding> = store.Table(),
  // By audit and round, from 1.
  pub sign_offs: store.Table<(Text, Int), SignOff> = store.Table(),
  // Each sign-off's CSV, under the same key. It's apart so that listing sign-offs doesn't copy it.
  pub records: store.Table<(Text, Int), Text> = store.Table(),
}

pub State is store.Tables

pub const database = saved_state.Database<State>.new()

// Only the methods that are named `check_…` or `required_…` refuse a request.

pub fn State.required_audit(self, id: Str) -> Audit { error.found(@audits.get(id)) }

pub fn State.check_has_audit(self, id: Str) {
  if not @audits.has(id) { fail error.not_found() }
}

pub fn State.required_batch(self, audit: Str, id: Str) -> Batch {
  error.found(@batches.get((audit, id)))
}

pub fn State.check_has_batch(self, audit: Str, id: Str) {
  if not @batches.has((audit, id)) { fail error.not_found() }
}

pub fn State.is_frozen(self, audit: Str) -> Bool {
  @audits.get(audit) is some(found) and found.freeze is not none
}

pub fn State.check_not_frozen(self, audit: Str) {
  if @is_frozen(audit) {
    fail error.conflict("the manifest is frozen", code: "frozen")
  }
}

pub fn State.required_freeze(self, audit: Str) -> Freeze {
  @required_audit(audit).freeze else fail not_frozen()
}

pub fn State.check_is_frozen(self, audit: Str) {
  if @required_audit(audit).freeze is none { fail not_frozen() }
}

fn not_frozen() -> error.Error {
  error.conflict("the manifest isn't frozen yet", code: "not_frozen")
}

pub fn State.required_seeding(self, audit: Str) -> Seeding {
  @required_audit(audit).seeding else fail no_seed()
}

pub fn State.check_is_seeded(self, audit: Str) {
  if @required_audit(audit).seeding is none { fail no_seed() }
}

fn no_seed() -> error.Error {
  error.conflict("no seed has been entered yet", code: "no_seed")
}

spec fn State.shares_scan(self, audit: Text, id: Text, other: Text) -> Bool {
  other != id
    and @batches.row((audit, id))?.scan is some(own)
    and @batches.row((audit, other))?.scan?.sha256 == own.sha256
}

// The first other batch of this audit whose scan has the same hash.
pub fn State.same_scan_as(self, audit: Text, id: Text) -> Text? {
  claim if result is some(other) { @shares_scan(audit, id, other) }
  claim every other: Text {
    if @shares_scan(audit, id, other) { result is some(first) and first <= other }
  }

  scan = try @batches.get((audit, id))?.scan

  // They come in the order of their ids, so however many there are, the first two will do.
  sharing = @batches.all_with_key(it => it.scan_sha256, (audit, scan.sha256)).limit(2).keys()
  sharing.first_where(key => key.1 != id)?.1
}

pub fn State.manifest(self, audit: Str) -> Manifest {
  // The rules and the routes both call this, so they'd agree on a wrong manifest too.
  claim identical(result, manifest_in(@batches, audit))

  manifest_in(@batches, audit)
}

// This takes just the one table, so that a proof knows that editing another leaves it as it was.
fn manifest_in(batches: Batches, audit: Str) -> Manifest {
  // It lists just this audit's batches, each once, with its own size and its own scan's hash.
  claim every entry in result.entries {
    batches.row((audit, entry.batch)) is some(batch)
      and entry.ballots == batch.ballots
      and entry.scan_sha256 == batch.scan?.sha256
  }

  claim every id: Text {
    if batches.row((audit, id)) is not none {
      any entry in result.entries { entry.batch == id }
    }
  }

  claim result.entries.all_distinct(entry => entry.batch)

  rows = batches.all().under(audit).to_list()
  entries = rows.map((((_, id), batch)) => {
    Entry { batch: id, ballots: batch.ballots, scan_sha256: batch.scan?.sha256 }
  })

  prove entries.all_distinct(entry => entry.batch)

  Manifest.of(entries)
}

pub fn State.sample_size(self, audit: Str) -> Int { @draws.count_under(audit) }

// Whether the audit is frozen and seeded, and its first `count` saved draws are the ones that its
// own manifest and seed give.
pub fn State.has_repeatable_draws(self, audit: Str, count: Int) -> Bool {
  found = @audits.get(audit) else return false
  seeding = found.seeding else return false
  size = SampleSize.of(count) else return false
  frozen = @manifest(audit)
  if found.freeze is none or frozen.ballots() == 0 { return false }

  repeated = draw.sample(frozen, seeding.seed, size)
  every i, draw in repeated { @draws.get((audit, i + 1)) == draw }
}

pub spec fn is_drawn_at(draws: Draws, audit: Text, id: Text, number: Int) -> Bool {
  draws.row((audit, number)) is some(draw) and draw.batch == id
}

pub spec fn is_in_sample(draws: Draws, audit: Text, id: Text) -> Bool {
  any number: Int { is_drawn_at(draws, audit, id, number) }
}

pub fn State.is_drawn(self, audit: Text, batch: Text) -> Bool {
  claim result == is_in_sample(@draws, audit, batch)

  @draws.count_by(it => it.batch, (audit, batch)) > 0
}

pub spec fn State.is_unchecked(self, audit: Text, batch: Text) -> Bool {
  every number: Int { @findings.row((audit, batch, number)) is none }
}

// The finding that counts, and its number.
pub fn State.latest_finding(self, audit: Text, batch: Text) -> (Int, Finding)? {
  claim if result is some((latest, found)) { @findings.row((audit, batch, latest)) == found }
  claim every other: Int {
    if @findings.row((audit, batch, other)) is not none {
      result is some((latest, _)) and other <= latest
    }
  }

  rows = @findings.all().under((audit, batch)).reversed().limit(1).to_list()
  ((_, _, number), finding) = try rows.first()
  (number, finding)
}

// Whether the audit has had no new draw or finding since. Neither is ever removed, so their counts
// tell that, whatever the clock does.
pub fn State.is_as_signed(self, audit: Text, sign_off: SignOff) -> Bool {
  sign_off.size == @sample_size(audit) and sign_off.findings == @findings.count_under(audit)
}

// The last sign-off and its round, unless there has been a new draw or finding since.
pub fn State.current_sign_off(self, audit: Text) -> (Int, SignOff)? {
  round = @sign_offs.count_under(audit)
  last = try @sign_offs.get((audit, round))
  if @is_as_signed(audit, last) { (round, last) } else { none }
}

pub State is saved_state.Stored {
  keeps_members = true

  // Each rule is checked at every write, and the log names the first that's broken. `guard_rule`
  // does just that. With `keeps_rule`, `stet prove` also shows that no route can break the rule.
  // That takes a second line, since a `proved require` never runs. It can't go in a helper, because
  // this function would then have to prove it, and not the routes.
  fn rules(before: State, after: State, edit tx: Tx) {
    guard_writers_role(before, after, edit tx)
    is_supervisor = tx.role >= Role.supervisor.rank()

    // Batches. An honest request can go over their limit, so that can't be proved, and gets 409.
    within_limit = rules.batches_are_within_limit(before, after)
    tx.guard_rule("a manifest's size is limited", within_limit, message: "The manifest is full.")

    var kept =
      tx.keeps_rule("a frozen manifest never changes", rules.frozen_batches_stay(before, after))
    proved require kept

    kept = tx.keeps_rule(
      "only a supervisor changes a frozen batch's box",
      rules.may_change_boxes(before, after, is_supervisor),
    )
    proved require kept

    // Audits
    kept =
      tx.keeps_rule("a freeze is never undone or redone", rules.freezes_are_final(before, after))
    proved require kept

    kept = tx.keeps_rule(
      "a freeze has its own batches' hash and total",
      rules.freezes_match_batches(before, after),
    )
    proved require kept

    kept = tx.keeps_rule(
      "the seed is entered once, after the freeze",
      rules.seeds_come_once(before, after),
    )
    proved require kept

    kept = tx.keeps_rule("an audit is never renamed or deleted", rules.audits_stay(before, after))
    proved require kept

    // Draws
    kept = tx.keeps_rule("a draw is never changed or removed", rules.draws_are_final(before, after))
    proved require kept

    kept = tx.keeps_rule(
      "the saved draws are those of the frozen manifest and the seed",
      rules.draws_are_repeatable(before, after),
    )
    proved require kept

    // Findings
    kept = tx.keeps_rule(
      "a finding is never changed or removed",
      rules.findings_are_final(before, after),
    )
    proved require kept

    kept =
      tx.keeps_rule("only a drawn batch gets a finding", rules.findings_follow_draws(before, after))
    proved require kept

    kept = tx.keeps_rule(
      "a batch's first finding is 1, and only a supervisor adds the next",
      rules.findings_are_in_turn(before, after, is_supervisor),
    )
    proved require kept

    kept = tx.keeps_rule(
      "only an intact scan matches or differs",
      rules.compared_scans_are_intact(before, after),
    )
    proved require kept

    // Sign-offs and their records
    kept = tx.keeps_rule(
      "a sign-off or its record is never changed or removed",
      rules.rounds_are_final(before, after),
    )
    proved require kept

    kept = tx.keeps_rule(
      "a sign-off is the next round, and records every drawn batch",
      rules.rounds_are_complete(before, after),
    )
    proved require kept

    kept = tx.keeps_rule("a record has a sign-off", rules.records_are_signed(before, after))
    proved require kept
  }
}

// Who may write to each table. These are only guarded, since a route keeps them by its handler's
// first parameter, and a proof can't tell that `tx.role` is the role that let the caller in.
fn guard_writers_role(before: State, after: State, edit tx: Tx) {
  // A new table won't compile until it's listed here. A record is only saved with a sign-off.
  State { audits, batches, draws, findings, sign_offs, records: _ } = after
  is_staff = tx.role >= Role.clerk.rank()
  is_supervisor = tx.role >= Role.supervisor.rank()

  by_supervisor = audits.all_changes(before.audits, (_, _, _) => is_supervisor)
    and draws.all_changes(before.draws, (_, _, _) => is_supervisor)

  tx.guard_rule("only a supervisor changes an audit or draws", by_supervisor)

  by_staff = batches.all_changes(before.batches, (_, _, _) => is_staff)
  tx.guard_rule("only staff change a batch", by_staff)

  found_by_staff = findings.all_changes(before.findings, (_, _, _) => is_staff)
  tx.guard_rule("only staff add a finding", found_by_staff)

  signed_by_supervisor = sign_offs.all_changes(before.sign_offs, (_, _, _) => is_supervisor)
  tx.guard_rule("only a supervisor signs off", signed_by_supervisor)
}
