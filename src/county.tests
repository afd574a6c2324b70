// Helpers for the scenes, which run the real server on a simulated network, disk and clock.
import codec
import json
import sha256
import server/scenarios { Reply, TestClient, anonymous, as_user }
import ./main

pub fn with_server(scene: fn()) {
  scenarios.run(
    main.main,
    settings: ["DATA=data", "ADMIN_NAME=ada", "ADMIN_PASSWORD=ada password"],
    scene,
  )
}

pub fn log_in(name: Str) -> TestClient {
  as_user(name)
    .with_login(anonymous().post("/login", "name={name}&password={name}+password", :form))
}

pub fn admin() -> TestClient { log_in("ada") }

pub fn account_json(name: Str, role: Str) -> Text {
  json.object().put("name", name).put("password", "{name} password").put("role", role).finish()
}

pub fn hire(name: Str, role: Str) -> TestClient {
  expect admin().post("/accounts", account_json(name, role)).status() == 201
  log_in(name)
}

// Returns the new audit's path.
pub fn new_audit(supervisor: TestClient) -> Text {
  "/audits/{supervisor.post("/audits", `{"name":"May"}`).text_at("id")}"
}

pub fn batch_json(id: Str, ballots: Int, box: Int) -> Text {
  json.object().put("batch", id).put("ballots", ballots).put("box", box).finish()
}

pub fn add_batch(clerk: TestClient, audit: Str, id: Str, ballots: Int, box: Int = 1) {
  expect clerk.post("{audit}/batches", batch_json(id, ballots, box)).status() == 201
}

pub fn upload_scan(clerk: TestClient, audit: Str, id: Str, contents: Str) -> Reply {
  clerk.call_with_bytes("PUT", "{audit}/batches/{id}/scan", contents)
}

pub fn hash_of(contents: Str) -> Text { codec.hex(sha256.sha256(contents)) }

// Where the server keeps the scan that was uploaded with these contents.
pub fn scan_file(contents: Str) -> Text { "data/scans/{hash_of(contents)}" }

pub fn freeze(supervisor: TestClient, audit: Str) -> Reply { supervisor.post("{audit}/freeze", "") }
