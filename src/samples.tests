import sim
import tasks
import server/scenarios { power_loss, start }
import ./state { Batch, Freeze }
import ./county {
  add_batch, admin, drawn_batches, freeze, known_seed, new_audit, put_seed, put_size, seeded_audit,
  with_server,
}

with scenarios

const first_ten = "P3 P0 P2 P4 P2 P3 P3 P3 P3 P2"

test "the sample shows all that's needed to repeat it" {
  with_server(() => {
    ada = admin()
    audit = seeded_audit(ada)
    expect put_size(ada, audit, 10).status() == 200
    sample = ada.get("{audit}/sample")
    expect drawn_batches(sample) == first_ten
    expect sample.contains(`{"draw":1,"ballot":740,"batch":"P3"}`)
    expect sample.text_at("seed") == known_seed and sample.int_at("ballots") == 876
    expect sample.text_at("manifest_sha256") == ada.get(audit).text_at("freeze.manifest_sha256")
    expect sample.text_at("seed_entered_by") == "ada"
  })
}

test "the order of uploads makes no difference" {
  order = each([4, 3, 2, 1, 0], [2, 4, 0, 3, 1])
  with_server(() => {
    ada = admin()
    in_order = put_size(ada, seeded_audit(ada), 10)
    shuffled = put_size(ada, seeded_audit(ada, order), 10)
    expect drawn_batches(shuffled) == first_ten
    expect shuffled.text_at("manifest_sha256") == in_order.text_at("manifest_sha256")
  })
}

test "the freeze comes first, then one seed, and then the draw" {
  with_server(() => {
    ada = admin()
    audit = new_audit(ada)
    add_batch(ada, audit, "P1", 10)
    expect put_seed(ada, audit, "123").text_at("error") == "not_frozen"
    expect freeze(ada, audit).status() == 200
    expect put_size(ada, audit, 1).text_at("error") == "no_seed"
    expect ada.get("{audit}/sample").text_at("error") == "no_seed"
    expect put_seed(ada, audit, "12x").status() == 400

    entered = put_seed(ada, audit, "123")
    expect entered.status() == 200
    expect put_seed(ada, audit, "0123").text_at("error") == "seed_is_final"
    expect put_seed(ada, audit, "123").body == entered.body
  })
}

test "a sample grows across a power failure, and never shrinks" {
  with_server(() => {
    ada = admin()
    audit = seeded_audit(ada)
    expect drawn_batches(put_size(ada, audit, 3)) == "P3 P0 P2"
    power_loss()
    start([])
    expect drawn_batches(ada.get("{audit}/sample")) == "P3 P0 P2"
    for _ in 0..2 { expect drawn_batches(put_size(ada, audit, 10)) == first_ten }
    expect put_size(ada, audit, 9).text_at("error") == "sample_is_larger"
    for size in [0, 10_001] { expect put_size(ada, audit, size).status() == 400 }
    expect drawn_batches(ada.get("{audit}/sample")) == first_ten
  })
}

test "of two seeds that are entered at once, one stands and the other is refused" {
  with_server(() => {
    ada = admin()
    audit = new_audit(ada)
    add_batch(ada, audit, "P1", 10)
    expect freeze(ada, audit).status() == 200
    replies = simulate(only: [], () => tasks.map_index(2, i => put_seed(ada, audit, "{i}")))
    seed = ada.get("{audit}/sample").text_at("seed")
    for i, reply in replies {
      expect reply.status() == if seed == "{i}" { 200 } else { 409 }
    }
  })
}

test "whatever fails while two supervisors enlarge a sample, no draw is lost or changed" {
  with_server(() => {
    ada = admin()
    audit = seeded_audit(ada)
    expect put_size(ada, audit, 2).status() == 200
    sizes = [5, 8]
    replies = simulate(() => tasks.map_index(2, i => put_size(ada, audit, sizes[i])))

    power_loss()
    start([])
    kept = drawn_batches(ada.get("{audit}/sample"))
    expect kept is "P3 P0" | "P3 P0 P2 P4 P2" | "P3 P0 P2 P4 P2 P3 P3 P3"
    for reply in replies {
      if reply.end is :status(200) { expect kept.starts_with(drawn_batches(reply)) }
    }

    expect drawn_batches(put_size(ada, audit, 10)) == first_ten
  })
}

// No route can save such a draw. It stands for one that a release with another method had saved.
test "a sample whose earlier draws can't be repeated isn't enlarged" {
  var state = State {}
  frozen = Freeze { manifest_sha256: "ab", ballots: 10, by: "ann", at: Moment.epoch() }
  seeding = Seeding { seed: "123", by: "ann", at: Moment.epoch() }
  state.audits.put("a", Audit { name: "May", freeze: frozen, seeding })
  state.batches.put(("a", "P1"), Batch { ballots: 10, box: 1 })
  enlarge(edit state, "a", 1)
  expect state.draws.get(("a", 1)) == Draw { ballot: 10, batch: "P1" }

  state.draws.put(("a", 1), Draw { ballot: 9, batch: "P1" })
  sim.allow_panics(1)
  expect tasks.isolated(() => {
    var draft = copy state
    enlarge(edit draft, "a", 2)
  }) fails tasks.StopReport { .. }
}
