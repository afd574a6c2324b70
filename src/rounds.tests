// One audit, taken through three rounds of findings and sign-offs. Each step goes on from the last.
import json
import server/scenarios { Reply, TestClient, kill, remove_file, start, write_file }
import ./report { Report }
import ./county {
  account_path, add_finding, admin, boxes_in, correct_batch, example_seed, frozen_example, hash_of,
  hire, put_seed, put_size, scan_file, sign_off, totals_in, upload_scan, with_server,
}

with scenarios

data Scene { audit: Text, sue: TestClient, cleo: TestClient, olga: TestClient }

test "an audit is checked and signed off in three rounds, which outlast an account and a restart" {
  with_server(() => {
    scene = Scene.set_up()
    scene.draw_three()
    scene.record_a_match()
    scene.record_lost_paper()
    scene.sign_off_round_1()
    scene.find_the_paper()
    scene.enlarge_for_round_2()
    scene.draw_a_batch_again()
    scene.lose_a_clerk_and_a_scan()
  })
}

fn Scene.set_up() -> Scene {
  (sue, cleo, olga) = (hire("sue", "supervisor"), hire("cleo", "clerk"), hire("olga", "observer"))
  audit = frozen_example(sue, cleo)
  expect put_seed(sue, audit, example_seed).status() == 200
  Scene { audit, sue, cleo, olga }
}

fn Scene.draw_three(self) {
  expect @report().size == 0 and @batches() == "" and not @report().signed_off
  expect conflict(sign_off(@sue, @audit)) == "no_sample"
  expect put_size(@sue, @audit, 3).status() == 200
  expect @batches() == "P1 P3" and @totals() == "unchecked 2/3/612"

  expect conflict(add_finding(@cleo, @audit, "P2", "matches")) == "not_drawn"
  expect add_finding(@cleo, @audit, "P9", "matches").status() == 404
  expect add_finding(@cleo, @audit, "P1", "differs").status() == 400
  expect add_finding(@cleo, @audit, "P1", "matches", " ").status() == 400
  expect add_finding(@cleo, @audit, "P1", "matches", "x".repeat(1_001)).status() == 400
  expect add_finding(@cleo, @audit, "P1", "unchecked").status() == 400
  expect add_finding(@olga, @audit, "P1", "matches").status() == 403
  expect @olga.get("{@audit}/batches/P1/findings").status() == 403
  expect @cleo.get("{@audit}/batches/P4/findings").body == `{"findings":[]}`
}

fn Scene.record_a_match(self) {
  whole = @cleo.get("{@audit}/retrieval-list").body
  reply = add_finding(@cleo, @audit, "P1", "matches")
  expect added(reply) == "1 intact" and reply.json_at("note") == "null"
  expect conflict(add_finding(@cleo, @audit, "P1", "matches")) == "already_checked"
  expect boxes_in(@retrieval_list("unchecked=true")) == ["7: P3 [3] intact"]
  expect @cleo.get("{@audit}/retrieval-list").body == whole
  expect conflict(sign_off(@sue, @audit)) == "unchecked_batches"
}

fn Scene.record_lost_paper(self) {
  write_file(scan_file("sheet three"), "sheet 3")
  expect conflict(add_finding(@cleo, @audit, "P3", "matches")) == "scan_not_intact"
  expect added(add_finding(@cleo, @audit, "P3", "paper_not_found", "Not in box 7")) == "1 damaged"
  expect @totals() == "matches 1/2/412, paper_not_found 1/1/200"
  for person in [@olga, @cleo, @sue, admin()] {
    reply = person.get("{@audit}/report")
    expect reply.status() == 200 and not reply.contains("note") and not reply.contains("box")
  }
}

fn Scene.sign_off_round_1(self) {
  expect sign_off(@cleo, @audit).status() == 403
  first = sign_off(@sue, @audit)
  expect signed(first) == "round 1, size 3" and @report().signed_off
  again = sign_off(@sue, @audit)
  expect again.status() == 200 and again.body == first.body
  expect @record(2).status() == 404
  expect @record(1).body == expected_record(1)
  expect first.text_at("record_sha256") == hash_of(expected_record(1))
}

fn Scene.find_the_paper(self) {
  expect upload_scan(@cleo, @audit, "P3", "sheet three").status() == 200
  expect correct_batch(@sue, @audit, "P3", 200, 2).status() == 200
  expect @report().signed_off
  note = "Found in box 2. Line 4 reads 61, not 67"
  expect added(add_finding(@sue, @audit, "P3", "differs", note)) == "2 intact"
  expect not @report().signed_off
  expect @report().batches[1].findings.map(it => it.result) == [:paper_not_found, :differs]
  expect @totals() == "matches 1/2/412, differs 1/1/200"
}

fn Scene.enlarge_for_round_2(self) {
  expect put_size(@sue, @audit, 5).status() == 200
  expect @batches() == "P1 P3 P2"
  expect @totals() == "matches 1/3/412, differs 1/1/200, unchecked 1/1/95"
  expect boxes_in(@retrieval_list("unchecked=true")) == ["3: P2 [4] missing"]
  expect boxes_in(@retrieval_list("unchecked=true&after_draw=4")).is_empty()
  expect conflict(add_finding(@cleo, @audit, "P2", "differs", "Line 1")) == "scan_not_intact"
  expect added(add_finding(@cleo, @audit, "P2", "scan_unusable", "Never scanned")) == "1 missing"
  expect signed(sign_off(@sue, @audit)) == "round 2, size 5"
  expect @record(2).body == expected_record(2)
}

fn Scene.draw_a_batch_again(self) {
  expect put_size(@sue, @audit, 6).status() == 200 and not @report().signed_off
  expect signed(sign_off(@sue, @audit)) == "round 3, size 6"
  expect @record(3).body == expected_record(3)
  expect put_size(@sue, @audit, 6).status() == 200 and @report().signed_off
}

fn Scene.lose_a_clerk_and_a_scan(self) {
  before = @olga.get("{@audit}/report").body
  expect admin().delete(account_path("cleo")).status() == 204
  remove_file(scan_file("sheet one"))
  kill()
  start([])
  expect @olga.get("{@audit}/report").body == before
  for round in 1..=3 { expect @record(round).body == expected_record(round) }
  expect @report().batches[0].findings[0].by == "cleo"
  expect @olga.get("{@audit}/selections").text_at("selections.0.scan") == "missing"
}

const records = [
  """
    P1,412,H1,2,1,matches,intact
    P3,200,H3,1,1,paper_not_found,damaged
    """,
  """
    P1,412,H1,3,1,matches,intact
    P2,95,,1,1,scan_unusable,missing
    P3,200,H3,1,2,differs,intact
    """,
  """
    P1,412,H1,3,1,matches,intact
    P2,95,,1,1,scan_unusable,missing
    P3,200,H3,2,2,differs,intact
    """,
]

fn expected_record(round: Int) -> Text {
  lines =
    records[round - 1].replace("H1", hash_of("sheet one")).replace("H3", hash_of("sheet three"))
  "batch,ballots,scan_sha256,times_drawn,finding,result,scan\n{lines}\n"
}

fn Scene.record(self, round: Int) -> Reply { @olga.get("{@audit}/sign-offs/{round}") }

fn Scene.report(self) -> Report { json.decode<Report>(@olga.get("{@audit}/report").body) }

fn Scene.batches(self) -> Text { @report().batches.map(it => it.batch).join(" ") }

fn Scene.totals(self) -> Text { totals_in(@olga.get("{@audit}/report")) }

fn Scene.retrieval_list(self, query: Str) -> Reply { @cleo.get("{@audit}/retrieval-list?{query}") }

fn conflict(reply: Reply) -> Text {
  expect reply.status() == 409
  reply.text_at("error")
}

fn added(reply: Reply) -> Text {
  expect reply.status() == 201
  "{reply.int_at("finding")} {reply.text_at("scan")}"
}

fn signed(reply: Reply) -> Text {
  expect reply.status() == 201
  "round {reply.int_at("round")}, size {reply.int_at("size")}"
}
