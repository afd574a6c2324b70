// What each rule in `State.rules` asks of a change, in the same order. Each function looks only at
// the rows that changed.
import ./draw { max_draws }
import ./hashing { sha256_hex }
import ./manifest { max_batches }
import ./record
import ./state { Batch, State }

// Batches

pub fn batches_are_within_limit(before: State, after: State) -> Bool {
  after.batches.all_changes(before.batches, ((audit, _), _, _) => {
    after.batches.count_under(audit) <= max_batches
  })
}

// This looks at the audit after the change, so the one that freezes it can't edit a batch either.
// The box is left out, since it isn't in the manifest.
pub fn frozen_batches_stay(before: State, after: State) -> Bool {
  after.batches.all_changes(before.batches, ((audit, _), old_batch, new_batch) => {
    if not after.is_frozen(audit) { return true }
    match (old_batch, new_batch) {
      (some(was), some(now)) => now == Batch { ..was, box: now.box }
      else => old_batch == new_batch
    }
  })
}

pub fn may_change_boxes(before: State, after: State, is_supervisor: Bool) -> Bool {
  after.batches.all_changes(before.batches, ((audit, _), old_batch, new_batch) => {
    old_batch == new_batch or is_supervisor or not after.is_frozen(audit)
  })
}

// Audits

pub fn freezes_are_final(before: State, after: State) -> Bool {
  after.audits.all_changes(before.audits, (_, old_audit, new_audit) => {
    old_audit?.freeze is none or old_audit?.freeze == new_audit?.freeze
  })
}

pub fn freezes_match_batches(before: State, after: State) -> Bool {
  after.audits.all_changes(before.audits, (id, old_audit, new_audit) => {
    freeze = new_audit?.freeze else return true
    if old_audit?.freeze == freeze { return true }
    frozen = after.manifest(id)
    freeze.manifest_sha256 == frozen.sha256() and freeze.ballots == frozen.ballots()
  })
}

pub fn seeds_come_once(before: State, after: State) -> Bool {
  after.audits.all_changes(before.audits, (id, old_audit, new_audit) => {
    old_audit?.seeding == new_audit?.seeding
      or (old_audit?.seeding is none and before.is_frozen(id))
  })
}

// Otherwise a sample that someone disliked could be hidden, or passed off as another contest's.
pub fn audits_stay(before: State, after: State) -> Bool {
  after.audits.all_changes(before.audits, (_, old_audit, new_audit) => {
    old_audit is none or old_audit?.name == new_audit?.name
  })
}

// Draws

pub fn draws_are_final(before: State, after: State) -> Bool {
  after.draws.all_old_rows(before.draws, _ => false)
}

// Repeating a draw takes the whole manifest, so it's done once, at the last of the new rows.
pub fn draws_are_repeatable(before: State, after: State) -> Bool {
  after.draws.all_changes(before.draws, ((audit, number), _, _) => {
    if number < 1 or number > max_draws { return false }
    next = (audit, number + 1)
    is_last = not after.draws.has(next) or before.draws.has(next)
    not is_last or after.has_repeatable_draws(audit, number)
  })
}

// Findings

pub fn findings_are_final(before: State, after: State) -> Bool {
  after.findings.all_old_rows(before.findings, _ => false)
}

pub fn findings_follow_draws(before: State, after: State) -> Bool {
  after.findings.all_changes(before.findings, ((audit, batch, _), _, _) => {
    before.is_drawn(audit, batch)
  })
}

pub fn findings_are_in_turn(before: State, after: State, is_supervisor: Bool) -> Bool {
  after.findings.all_changes(before.findings, ((audit, batch, number), _, _) => {
    (last, _) = before.latest_finding(audit, batch) else return number == 1
    is_supervisor and last.checked_add(1) == number
  })
}

pub fn compared_scans_are_intact(before: State, after: State) -> Bool {
  after.findings.all_changes(before.findings, (_, _, finding) => {
    finding?.result is not some(:matches | :differs) or finding?.scan is some(:intact)
  })
}

// Sign-offs and their records

pub fn rounds_are_final(before: State, after: State) -> Bool {
  after.sign_offs.all_old_rows(before.sign_offs, _ => false)
    and after.records.all_old_rows(before.records, _ => false)
}

pub fn rounds_are_complete(before: State, after: State) -> Bool {
  after.sign_offs.all_changes(before.sign_offs, ((audit, round), _, added) => {
    sign_off = added else return false
    lines = record.lines_of(before, audit) else return false
    csv = record.csv_of(lines)
    round == before.sign_offs.count_under(audit) + 1
      and sign_off.size > 0
      and before.is_as_signed(audit, sign_off)
      and after.is_as_signed(audit, sign_off)
      and after.records.get((audit, round)) == csv
      and sign_off.record_sha256 == sha256_hex(csv)
  })
}

pub fn records_are_signed(before: State, after: State) -> Bool {
  after.records.all_changes(before.records, (key, _, _) => after.sign_offs.has(key))
}
