// Helpers for the scenes, which run the real server on a simulated network, disk and clock.
import codec
import json { Json }
import sha256
import server/scenarios { Reply, TestClient, anonymous, as_user }
import ./main
import ./report { Standing }

pub fn with_server(scene: fn()) {
  scenarios.run(
    main.main,
    settings: ["DATA=data", "ADMIN_NAME=ada", "ADMIN_PASSWORD=ada password"],
    scene,
  )
}

pub fn try_login(name: Str) -> Reply {
  anonymous().post("/login", "name={name}&password={name}+password", :form)
}

pub fn log_in(name: Str) -> TestClient { as_user(name).with_login(try_login(name)) }

pub fn admin() -> TestClient { log_in("ada") }

pub fn account_json(name: Str, role: Str) -> Text {
  json.object().put("name", name).put("password", "{name} password").put("role", role).finish()
}

pub fn hire(name: Str, role: Str) -> TestClient {
  expect admin().post("/accounts", account_json(name, role)).status() == 201
  log_in(name)
}

pub fn account_path(name: Str) -> Text { "/accounts/{try_login(name).text_at("id")}" }

// Returns the new audit's path.
pub fn new_audit(supervisor: TestClient) -> Text {
  "/audits/{supervisor.post("/audits", `{"name":"May"}`).text_at("id")}"
}

pub fn batch_json(id: Str, ballots: Int, box: Int) -> Text {
  json.object().put("batch", id).put("ballots", ballots).put("box", box).finish()
}

pub fn add_batch(clerk: TestClient, audit: Str, id: Str, ballots: Int, box: Int = 1) {
  expect clerk.post("{audit}/batches", batch_json(id, ballots, box)).status() == 201
}

pub fn correct_batch(staff: TestClient, audit: Str, id: Str, ballots: Int, box: Int) -> Reply {
  staff.put("{audit}/batches/{id}", json.object().put("ballots", ballots).put("box", box).finish())
}

pub fn upload_scan(clerk: TestClient, audit: Str, id: Str, contents: Str) -> Reply {
  clerk.call_with_bytes("PUT", "{audit}/batches/{id}/scan", contents)
}

pub fn hash_of(contents: Str) -> Text { codec.hex(sha256.sha256(contents)) }

// Where the server keeps the scan that was uploaded with these contents.
pub fn scan_file(contents: Str) -> Text { "data/scans/{hash_of(contents)}" }

pub fn freeze(supervisor: TestClient, audit: Str) -> Reply { supervisor.post("{audit}/freeze", "") }

pub fn put_seed(supervisor: TestClient, audit: Str, seed: Str) -> Reply {
  supervisor.put("{audit}/seed", json.object().put("seed", seed).finish())
}

pub fn put_size(supervisor: TestClient, audit: Str, size: Int) -> Reply {
  supervisor.put("{audit}/sample", json.object().put("size", size).finish())
}

pub const known_seed = "3546311556112163624615351222"

// The audit in draw.tests, whose first draws are P3 P0 P2 P4 P2 P3 P3 P3 P3 P2. Its batches are
// added in `order`. Each has the scan "sheet of ID", except P4, which has none.
pub fn seeded_audit(supervisor: TestClient, order: [Int] = [0, 1, 2, 3, 4]) -> Text {
  ballots = [200, 0, 64, 500, 112]
  boxes = [10, 1, 9, 10, 2]
  audit = new_audit(supervisor)
  for i in order {
    add_batch(supervisor, audit, "P{i}", ballots[i], box: boxes[i])
    if i != 4 {
      expect upload_scan(supervisor, audit, "P{i}", "sheet of P{i}").status() == 200
    }
  }

  expect freeze(supervisor, audit).status() == 200
  expect put_seed(supervisor, audit, known_seed).status() == 200
  audit
}

pub fn drawn_audit(supervisor: TestClient, size: Int) -> Text {
  audit = seeded_audit(supervisor)
  expect put_size(supervisor, audit, size).status() == 200
  audit
}

// The example audit's first draws are P1 P1 P3 P2 P1 P3.
pub const example_seed = "61542316425361425361"

pub const example_scans: List<(Text, Text)> = [("P1", "sheet one"), ("P3", "sheet three")]

// The example audit, of P1 to P4. `scans` has the contents for each batch that gets a scan.
pub fn frozen_example(
  supervisor: TestClient,
  clerk: TestClient,
  scans: [(Text, Text)] = example_scans,
) -> Text {
  audit = new_audit(supervisor)
  for (id, ballots, box) in [("P1", 412, 7), ("P2", 95, 3), ("P3", 200, 7), ("P4", 0, 5)] {
    add_batch(clerk, audit, id, ballots, box)
  }

  for (id, contents) in scans {
    expect upload_scan(clerk, audit, id, contents).status() == 200
  }

  expect freeze(supervisor, audit).status() == 200
  audit
}

pub fn drawn_example(supervisor: TestClient, size: Int) -> Text {
  audit = frozen_example(supervisor, supervisor)
  expect put_seed(supervisor, audit, example_seed).status() == 200
  expect put_size(supervisor, audit, size).status() == 200
  audit
}

pub fn add_finding(staff: TestClient, audit: Str, id: Str, found: Str, note: Str? = none) -> Reply {
  var body = json.object().put("result", found)
  if note is some(text) { body = body.put("note", text) }
  staff.post("{audit}/batches/{id}/findings", body.finish())
}

pub fn sign_off(supervisor: TestClient, audit: Str) -> Reply {
  supervisor.post("{audit}/sign-offs", "")
}

pub fn download_name(reply: Reply) -> Text {
  reply.header("content-disposition").split('"').get(1) else panic("a download has a quoted name")
}

data Drawn is Json { batch: Text }
data Sample is Json { draws: List<Drawn> }

pub fn drawn_batches(sample: Reply) -> Text {
  json.decode<Sample>(sample.body).draws.map(draw => draw.batch).join(" ")
}

data Listed is Json { batch: Text, draws: List<Int>, scan: Text }
data Selections is Json { selections: List<Listed> }
data ListedBox is Json { box: Int, batches: List<Listed> }
data Retrievals is Json { boxes: List<ListedBox> }

fn describe(batches: [Listed]) -> Text {
  batches.map(it => "{it.batch} {it.draws} {it.scan}").join(", ")
}

pub fn selections_in(reply: Reply) -> Text {
  describe(json.decode<Selections>(reply.body).selections)
}

// A line for each box of a retrieval list, such as "7: P1 [1, 2] intact, P3 [3] damaged".
pub fn boxes_in(reply: Reply) -> List<Text> {
  json.decode<Retrievals>(reply.body).boxes.map(it => "{it.box}: {describe(it.batches)}")
}

// Each total that isn't all 0, as batches/draws/ballots.
pub fn totals_in(report: Reply) -> Text {
  totals = Standing.all.map(it => {
    counts = ["batches", "draws", "ballots"].map(of => report.json_at("totals.{it.name}.{of}"))
    "{it.name} {counts.join("/")}"
  })

  totals.filter(it => not it.ends_with(" 0/0/0")).join(", ")
}
