// The routes that enter the seed, and draw, enlarge and publish the sample.
import error
import json { Json }
import server/http { Request, Response, SignedIn }
import server/verbs { Verbs }
import ./access { Supervisor, caller_name }
import ./draw { Draw, SampleSize, Seed }
import ./state { Audit, Seeding, State, database }

pub fn add_routes(edit router: http.Router<Text>) {
  router.write("PUT /audits/:audit/seed", enter_seed)
  router.write("PUT /audits/:audit/sample", set_size)
  router.read("GET /audits/:audit/sample", show)
}

pub data DrawView is Json { draw: Int, ballot: Int, batch: Text }

// With the manifest, this is all that's needed to repeat the draw.
pub data SampleView is Json {
  manifest_sha256: Text,
  ballots: Int,
  seed: Text,
  seed_entered_by: Text,
  seed_entered_at: Moment,
  method: Text,
  draws: List<DrawView>,
}

const method = """
  Number the ballots from 1, through the manifest's batches in the order listed. For draw i, from 1
  up, read the SHA-256 of the text SEED,i as a big-endian number, take its remainder on division by
  the number of ballots, and add 1. The batch that holds that ballot is drawn, even if it was before.
  """.replace("\n", " ")

pub fn view(state: State, audit: Str) -> SampleView {
  // It shows this audit's own freeze and seed, and each of its saved draws once, and no others.
  claim if succeeds {
    state.audits.row(audit) is some(Audit { freeze: some(freeze), seeding: some(seeding), .. })
      and result.manifest_sha256 == freeze.manifest_sha256
      and result.ballots == freeze.ballots
      and result.seed == seeding.seed
  }

  claim if succeeds {
    result.draws.all_distinct(it => it.draw) and every it in result.draws {
      state.draws.row((audit, it.draw)) == Draw { ballot: it.ballot, batch: it.batch }
    }
  }

  claim if succeeds {
    every number: Int {
      if state.draws.row((audit, number)) is not none {
        any it in result.draws { it.draw == number }
      }
    }
  }

  freeze = state.required_freeze(audit)
  seeding = state.required_seeding(audit)
  SampleView {
    manifest_sha256: freeze.manifest_sha256,
    ballots: freeze.ballots,
    seed: seeding.seed,
    seed_entered_by: seeding.by,
    seed_entered_at: seeding.at,
    method,
    draws: state.draws.all().under(audit).to_list().map((((_, number), draw)) => {
      DrawView { draw: number, ballot: draw.ballot, batch: draw.batch }
    }),
  }
}

data NewSeed is Json { seed: Seed }

fn enter_seed(supervisor: Supervisor, request: Request, audit: Str, new: NewSeed) -> Response {
  database.write(request, supervisor.caller, (state, tx) => {
    state.check_is_frozen(audit)
    frozen = state.required_audit(audit)
    if frozen.seeding is some(seeding) {
      if seeding.seed != new.seed {
        fail error.conflict("another seed has already been entered", code: "seed_is_final")
      }
    } else {
      seeding = Seeding { seed: new.seed, by: caller_name(tx), at: tx.now }
      state.audits.put(audit, Audit { ..frozen, seeding })
    }

    http.json_of(200, view(state, audit))
  })
}

// This is the whole sample's size, and not how much to add, so a repeated request adds nothing.
data NewSize is Json { size: SampleSize }

fn set_size(supervisor: Supervisor, request: Request, audit: Str, new: NewSize) -> Response {
  database.write(request, supervisor.caller, (state, _) => {
    enlarge(edit state, audit, new.size)
    http.json_of(200, view(state, audit))
  })
}

fn enlarge(edit state: State, audit: Text, size: SampleSize) {
  // It's refused only before the freeze and the seed, or if the sample would shrink.
  spec had = (old state).draws.count_in(:under(audit))
  spec found = (old state).audits.row(audit)
  claim succeeds == (found?.freeze is not none and found?.seeding is not none and size >= had)
  claim if succeeds { state.has_repeatable_draws(audit, size) }

  // It adds the draws after those that were there, and touches no other.
  claim if succeeds {
    every id: Text {
      every number: Int {
        if id == audit and had < number <= size {
          (old state).draws.row((id, number)) is none and state.draws.row((id, number)) is not none
        } else {
          state.draws.row((id, number)) == (old state).draws.row((id, number))
        }
      }
    }
  }

  seed = state.required_seeding(audit).seed
  state.check_is_frozen(audit)
  drawn = state.sample_size(audit)
  if size < drawn {
    fail error.conflict("the sample has {drawn} draws, and can't shrink", code: "sample_is_larger")
  }

  draws = draw.sample(state.manifest(audit), seed, size)

  // If a new release ever changed the method, this keeps it from mixing two methods in one sample.
  for i in 0..drawn {
    invariant every j in 0..i { state.draws.row((audit, j + 1)) == draws[j] }

    if state.draws.get((audit, i + 1)) != draws[i] { panic("a saved draw can be repeated") }
  }

  for i in drawn..size {
    invariant every j in 0..i { state.draws.row((audit, j + 1)) == draws[j] }

    state.draws.insert((audit, i + 1), draws[i])
  }
}

fn show(_: SignedIn<Text>, request: Request, audit: Str) -> SampleView {
  database.read(request, state => view(state, audit))
}
