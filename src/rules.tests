// These tests break each rule in `State.rules` on purpose. The routes never do, so nothing else
// would notice if a rule were weakened or removed.
import server/saved_state
import ./access { Role }
import ./draw { Draw }
import ./scan_files { Scan, ScanStatus }
import ./state { Audit, Finding, Freeze, Result, Seeding, SignOff }

// Returns the name of the first rule that the edit breaks.
fn broken_rule(before: State, role: Role, make_edit: fn(edit State)) -> Text? {
  var after = copy before, tx = saved_state.fake_tx("ann", Moment.epoch(), role.rank())
  make_edit(edit after)
  saved_state.run_rules(before, after, edit tx)
  tx.broken_rule.map(rule => "{rule.text()}")
}

fn is_allowed(before: State, role: Role, make_edit: fn(edit State)) -> Bool {
  broken_rule(before, role, make_edit) is none
}

const batch = Batch { ballots: 10, box: 1 }

// Audit "a", which has the batch "P1".
fn open_state() -> State {
  var state = State {}
  state.audits.put("a", Audit { name: "May" })
  state.batches.put(("a", "P1"), batch)
  state
}

test "only a supervisor changes an audit" {
  role = each(Role.all)
  is_saved = is_allowed(State {}, role, state => state.audits.put("a", Audit { name: "May" }))
  expect is_saved == (role is :supervisor | :admin)
}

test "only staff change a batch" {
  role = each(Role.all)
  is_saved = is_allowed(open_state(), role, state => state.batches.remove(("a", "P1")))
  expect is_saved == (role is not :observer)
}

test "a manifest has at most 100,000 batches" {
  set_time_limit(120s)
  var full = open_state()
  for i in 2..100_000 { full.batches.put(("a", "P{i}"), batch) }
  expect is_allowed(full, :clerk, state => state.batches.put(("a", "last"), batch))
  full.batches.put(("a", "last"), batch)
  expect not is_allowed(full, :clerk, state => state.batches.put(("a", "extra"), batch))
}

const freeze = Freeze {
  // The SHA-256 of "batch,ballots,scan_sha256\nP1,10,\n".
  manifest_sha256: "a9dd83e13b44ea5a6e9cbf5b28f71ffba676692a6f5a769a57577ecebbe91765",
  ballots: 10,
  by: "ann",
  at: Moment.epoch(),
}

fn frozen_state() -> State {
  var state = open_state()
  state.audits.put("a", Audit { name: "May", freeze })
  state
}

test "a frozen manifest never changes" {
  frozen = frozen_state()
  changed = each(
    Batch { ..batch, ballots: 11 },
    Batch { ..batch, ballots: 11, box: 2 },
    Batch { ..batch, scan: Scan.of("late") },
    Batch { ..batch, scan: Scan.of("late"), box: 2 },
  )

  expect not is_allowed(frozen, :admin, state => state.batches.put(("a", "P1"), changed))
  expect not is_allowed(frozen, :admin, state => state.batches.put(("a", "P2"), batch))
  expect not is_allowed(frozen, :admin, state => state.batches.remove(("a", "P1")))
  expect is_allowed(open_state(), :admin, state => state.batches.put(("a", "P1"), changed))
}

test "only a supervisor changes a frozen batch's box" {
  (role, moved) = (each(Role.all), Batch { ..batch, box: 2 })
  is_saved = is_allowed(frozen_state(), role, state => state.batches.put(("a", "P1"), moved))
  expect is_saved == (role is :supervisor | :admin)
  expect is_allowed(open_state(), :clerk, state => state.batches.put(("a", "P1"), moved))
}

test "a freeze is never undone or redone" {
  changed = each(none, Freeze { ..freeze, by: "bo" })
  audit = Audit { name: "May", freeze: changed }
  expect not is_allowed(frozen_state(), :admin, state => state.audits.put("a", audit))
  expect broken_rule(frozen_state(), :admin, state => state.audits.remove("a"))
    == "a freeze is never undone or redone"
  expect is_allowed(open_state(), :admin, state => state.audits.put("a", audit))
}

test "a freeze has its own batches' hash and total" {
  wrong = each(Freeze { ..freeze, manifest_sha256: "cd" }, Freeze { ..freeze, ballots: 11 })
  audit = Audit { name: "May", freeze: wrong }
  expect not is_allowed(open_state(), :admin, state => state.audits.put("a", audit))
}

test "a freeze covers all of its audit's batches as they are, and no others" {
  frozen = Audit { name: "May", freeze }
  (key, row, is_covered) = each(
    (("a", "P1"), Batch { ..batch, scan: Scan.of("sheet") }, false),
    (("a", "P2"), Batch { ..batch, ballots: 0 }, false),
    (("a", "P1"), Batch { ..batch, box: 2 }, true),
    (("ab", "P2"), batch, true),
  )

  var open = open_state()
  open.batches.put(key, row)
  expect is_allowed(open, :admin, state => state.audits.put("a", frozen)) == is_covered
}

const seeding = Seeding { seed: "123", by: "ann", at: Moment.epoch() }

fn seeded_state() -> State {
  var state = frozen_state()
  state.audits.put("a", Audit { name: "May", freeze, seeding })
  state
}

test "the seed is entered once, after the freeze" {
  seeded = Audit { name: "May", freeze, seeding }
  expect is_allowed(frozen_state(), :admin, state => state.audits.put("a", seeded))
  expect not is_allowed(open_state(), :admin, state => state.audits.put("a", seeded))
  reseeded = Audit { ..seeded, seeding: each(none, Seeding { ..seeding, seed: "456" }) }
  expect not is_allowed(seeded_state(), :admin, state => state.audits.put("a", reseeded))
}

test "an audit is never renamed or deleted" {
  before = each(open_state(), seeded_state())
  renamed = Audit { ..before.required_audit("a"), name: "June" }
  expect not is_allowed(before, :admin, state => state.audits.put("a", renamed))
  expect not is_allowed(before, :admin, state => state.audits.remove("a"))
}

// These ballots were worked out in Python, from the method in README.md.
const first_draw = Draw { ballot: 10, batch: "P1" }
const second_draw = Draw { ballot: 4, batch: "P1" }
const third_draw = Draw { ballot: 4, batch: "P1" }

test "only a supervisor draws" {
  role = each(Role.all)
  is_saved = is_allowed(seeded_state(), role, state => state.draws.put(("a", 1), first_draw))
  expect is_saved == (role is :supervisor | :admin)
}

test "a draw is never changed or removed" {
  var drawn = seeded_state()
  drawn.draws.put(("a", 1), first_draw)
  swapped = Draw { ..first_draw, batch: "P2" }
  rule = "a draw is never changed or removed"
  expect broken_rule(drawn, :admin, state => state.draws.put(("a", 1), swapped)) == rule
  expect broken_rule(drawn, :admin, state => state.draws.remove(("a", 1))) == rule
  expect is_allowed(drawn, :admin, state => state.draws.put(("a", 2), second_draw))
}

fn may_save(before: State, audit: Str, draws: [(Int, Draw)]) -> Bool {
  is_allowed(before, :admin, state => {
    for (number, draw) in draws { state.draws.put((audit, number), draw) }
  })
}

test "a draw needs its own audit's freeze and seed" {
  expect may_save(seeded_state(), "a", [(1, first_draw)])
  expect not may_save(seeded_state(), "b", [(1, first_draw)])

  var state = seeded_state()
  audit = each(
    Audit { name: "May" },
    Audit { name: "May", freeze },
    Audit { name: "May", seeding },
    Audit { name: "May", freeze, seeding: Seeding { ..seeding, seed: "456" } },
  )

  state.audits.put("b", audit)
  state.batches.put(("b", "P1"), batch)
  expect not may_save(state, "b", [(1, first_draw)])
}

test "no draw in a sample can be for another ballot or batch" {
  var draws: List<(Int, Draw)> = [(1, first_draw), (2, second_draw), (3, third_draw)]
  expect may_save(seeded_state(), "a", draws)

  edit draw = draws[each(0..3)].1
  if each(true, false) { draw.ballot = draw.ballot % 10 + 1 } else { draw.batch = "P2" }
  expect not may_save(seeded_state(), "a", draws)
}

test "draws are numbered from 1, with none skipped" {
  expect not may_save(seeded_state(), "a", [(2, second_draw)])
  expect not may_save(seeded_state(), "a", [(1, first_draw), (3, third_draw)])
  stray = each(Int.min_value(), -1, 0, 10_001, Int.max_value())
  expect not may_save(seeded_state(), "a", [(stray, first_draw), (1, first_draw)])
}

const finding = Finding {
  result: :matches,
  note: none,
  by: "ann",
  at: Moment.epoch(),
  scan: :intact,
}

fn drawn_state() -> State {
  var state = seeded_state()
  state.draws.put(("a", 1), first_draw)
  state
}

fn checked_state() -> State {
  var state = drawn_state()
  state.findings.put(("a", "P1", 1), finding)
  state
}

fn may_add(before: State, role: Role, key: (Text, Text, Int), added: Finding = finding) -> Bool {
  is_allowed(before, role, state => state.findings.put(key, added))
}

test "staff add a batch's first finding, and only a supervisor a later one" {
  role = each(Role.all)
  expect may_add(drawn_state(), role, ("a", "P1", 1)) == (role is not :observer)
  expect may_add(checked_state(), role, ("a", "P1", 2)) == (role is :supervisor | :admin)
}

test "a finding is never changed or removed" {
  key: (Text, Text, Int) = ("a", "P1", 1)
  reworded = Finding { ..finding, note: "On second thought" }
  rule = "a finding is never changed or removed"
  expect broken_rule(checked_state(), :admin, state => state.findings.put(key, reworded)) == rule
  expect broken_rule(checked_state(), :admin, state => state.findings.remove(key)) == rule
}

test "a finding is for a batch that its own audit has drawn, and has the next number" {
  expect not may_add(seeded_state(), :admin, ("a", "P1", 1))
  expect not may_add(drawn_state(), :admin, ("b", "P1", 1))
  for number in [0, 2] {
    expect not may_add(drawn_state(), :admin, ("a", "P1", number))
  }

  for number in [0, 3] {
    expect not may_add(checked_state(), :admin, ("a", "P1", number))
  }
}

test "only an intact scan matches or differs" {
  added = Finding { ..finding, result: each(Result.all), note: "why", scan: each(ScanStatus.all) }
  expect may_add(drawn_state(), :admin, ("a", "P1", 1), added)
    == (added.scan is :intact or added.result is :paper_not_found | :scan_unusable)
}

const heading = "batch,ballots,scan_sha256,times_drawn,finding,result,scan\n"
const first_record = "{heading}P1,10,,1,1,matches,intact\n"

fn sign_off_of(csv: Str) -> SignOff {
  SignOff { size: 1, findings: 1, record_sha256: sha256_hex(csv), by: "ann", at: Moment.epoch() }
}

fn sign(edit state: State, round: Int = 1, csv: Str = first_record) {
  state.sign_offs.put(("a", round), sign_off_of(csv))
  state.records.put(("a", round), csv)
}

test "only a supervisor signs off" {
  role = each(Role.all)
  is_saved = is_allowed(checked_state(), role, state => sign(edit state))
  expect is_saved == (role is :supervisor | :admin)
}

test "a sign-off or its record is never changed or removed" {
  var signed = checked_state()
  sign(edit signed)
  renamed = SignOff { ..sign_off_of(first_record), by: "bo" }
  rule = "a sign-off or its record is never changed or removed"
  expect broken_rule(signed, :admin, state => state.sign_offs.put(("a", 1), renamed)) == rule
  expect broken_rule(signed, :admin, state => state.sign_offs.remove(("a", 1))) == rule
  expect broken_rule(signed, :admin, state => state.records.put(("a", 1), heading)) == rule
  expect broken_rule(signed, :admin, state => state.records.remove(("a", 1))) == rule
}

test "a sign-off is the next round, and records every drawn batch" {
  (checked, right) = (checked_state(), sign_off_of(first_record))
  expect not is_allowed(drawn_state(), :admin, state => sign(edit state))
  expect not is_allowed(checked, :admin, state => sign(edit state, round: 2))
  expect not is_allowed(checked, :admin, state => sign(edit state, csv: heading))
  expect not is_allowed(checked, :admin, state => state.sign_offs.put(("a", 1), right))
  expect not is_allowed(checked, :admin, state => state.records.put(("a", 1), first_record))

  wrong = each(SignOff { ..right, size: 2 }, SignOff { ..right, findings: 2 }, sign_off_of(heading))
  expect not is_allowed(checked, :admin, state => {
    sign(edit state)
    state.sign_offs.put(("a", 1), wrong)
  })

  // Its record would leave out a draw that's made in the same change.
  for size in [1, 2] {
    expect not is_allowed(checked, :admin, state => {
      sign(edit state)
      state.sign_offs.put(("a", 1), SignOff { ..right, size })
      state.draws.put(("a", 2), second_draw)
    })
  }
}
