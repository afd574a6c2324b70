"""Checks the boxes' reports against the whole one. It shares no code with the server."""


def check_box_report(staff, audit, whole, box_of, box):
    """Works out one box's report from the whole one and each batch's box, and returns it."""
    batches = [it for it in whole["batches"] if box_of[it["batch"]] == box]
    totals = {result: {"batches": 0, "draws": 0, "ballots": 0} for result in whole["totals"]}
    for it in batches:
        total = totals[it["result"]]
        total["batches"] += 1
        total["draws"] += len(it["draws"])
        total["ballots"] += it["ballots"]

    report = staff.call("GET", f"{audit}/report?box={box}")
    assert report == {**whole, "batches": batches, "totals": totals}, box
    return report


def check_boxes_add_up(staff, audit, box_of):
    """Checks that the boxes' reports have each drawn batch once, and the whole report's totals."""
    whole = staff.call("GET", f"{audit}/report")
    parts = [check_box_report(staff, audit, whole, box_of, box) for box in set(box_of.values())]
    drawn = {draw["batch"] for draw in staff.call("GET", f"{audit}/sample")["draws"]}
    assert sorted(it["batch"] for part in parts for it in part["batches"]) == sorted(drawn)
    for result, total in whole["totals"].items():
        assert {key: sum(part["totals"][result][key] for part in parts) for key in total} == total
