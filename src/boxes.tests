// One audit, whose paper is checked a box at a time. Each step goes on from the last.
import json
import server/scenarios { Reply, TestClient, kill, start }
import ./report { Report }
import ./county {
  add_finding, correct_batch, example_seed, frozen_example, hire, put_seed, put_size, sign_off,
  totals_in, with_server,
}

with scenarios

data Scene { audit: Text, sue: TestClient, cleo: TestClient }

test "each box's report follows its findings and corrections, and outlasts a restart" {
  with_server(() => {
    scene = Scene.set_up()
    scene.enter_the_seed()
    scene.draw_five()
    scene.ask_for_other_boxes()
    scene.check_box_7()
    scene.check_box_3_and_sign_off()
    scene.move_a_batch()
    scene.move_to_box_0_and_restart()
  })
}

fn Scene.set_up() -> Scene {
  (sue, cleo) = (hire("sue", "supervisor"), hire("cleo", "clerk"))
  Scene { audit: frozen_example(sue, cleo), sue, cleo }
}

fn Scene.enter_the_seed(self) {
  early = @ask(7)
  expect early.status() == 409 and early.text_at("error") == "no_seed"
  expect put_seed(@sue, @audit, example_seed).status() == 200
  expect @report(7).size == 0 and @batches(7) == ""
}

fn Scene.draw_five(self) {
  expect put_size(@sue, @audit, 5).status() == 200
  expect @batches(7) == "P1 [1, 2, 5], P3 [3]" and @totals(7) == "unchecked 2/4/612"
  expect @batches(3) == "P2 [4]" and @totals(3) == "unchecked 1/1/95"
  expect @report(7).size == 5 and @report(3).size == 5
}

fn Scene.ask_for_other_boxes(self) {
  for box in [5, 0, 99] {
    expect @report(box).size == 5 and @batches(box) == "" and @totals(box) == ""
  }

  for box in ["-1", "1.5", "A"] {
    expect @cleo.get("{@audit}/report?box={box}").status() == 400
  }
}

fn Scene.check_box_7(self) {
  expect add_finding(@cleo, @audit, "P1", "matches").status() == 201
  expect add_finding(@cleo, @audit, "P3", "paper_not_found", "Not there").status() == 201
  expect @totals(7) == "matches 1/3/412, paper_not_found 1/1/200"
  findings = @report(7).batches.flat_map(it => it.findings)
  expect findings.map(it => it.result) == [:matches, :paper_not_found]
  expect not @ask(7).contains("note") and not @ask(7).contains("Not there")
  expect not @report(7).signed_off
}

fn Scene.check_box_3_and_sign_off(self) {
  expect add_finding(@cleo, @audit, "P2", "scan_unusable", "Never scanned").status() == 201
  expect sign_off(@sue, @audit).status() == 201
  expect @totals(3) == "scan_unusable 1/1/95"
  for box in [3, 99] {
    expect @report(box).signed_off
    expect @report(box).sign_offs.map(it => (it.round, it.size)) == [(1, 5)]
  }
}

fn Scene.move_a_batch(self) {
  whole = @cleo.get("{@audit}/report").body
  expect correct_batch(@sue, @audit, "P3", 200, 3).status() == 200
  expect @batches(3) == "P3 [3], P2 [4]"
  expect @totals(3) == "paper_not_found 1/1/200, scan_unusable 1/1/95"
  expect @batches(7) == "P1 [1, 2, 5]" and @totals(7) == "matches 1/3/412"
  expect @cleo.get("{@audit}/report").body == whole
}

fn Scene.move_to_box_0_and_restart(self) {
  expect correct_batch(@sue, @audit, "P2", 95, 0).status() == 200
  kill()
  start([])
  expect @batches(0) == "P2 [4]" and @totals(0) == "scan_unusable 1/1/95"
  expect @batches(3) == "P3 [3]" and @totals(3) == "paper_not_found 1/1/200"
  expect @report(0).signed_off and @report(3).signed_off
}

fn Scene.ask(self, box: Int) -> Reply { @cleo.get("{@audit}/report?box={box}") }

fn Scene.report(self, box: Int) -> Report {
  reply = @ask(box)
  expect reply.status() == 200
  json.decode_strict<Report>(reply.body)
}

fn Scene.batches(self, box: Int) -> Text {
  @report(box).batches.map(it => "{it.batch} {it.draws}").join(", ")
}

fn Scene.totals(self, box: Int) -> Text { totals_in(@ask(box)) }
