"""The steps that take an audit from its start to its sample."""

SEED = "61542316425361425361"


def start_audit(supervisor, name="May primary"):
    """Returns the new audit's path."""
    return "/audits/" + supervisor.call("POST", "/audits", {"name": name}, 201)["id"]


def add_scanned_batch(clerk, audit, batch, ballots, box, scan):
    clerk.call("POST", f"{audit}/batches", {"batch": batch, "ballots": ballots, "box": box}, 201)
    clerk.call("PUT", f"{audit}/batches/{batch}/scan", scan)


def freeze(supervisor, audit):
    """Returns the audit's totals."""
    return supervisor.call("POST", f"{audit}/freeze")


def enter_seed(supervisor, audit, seed):
    supervisor.call("PUT", f"{audit}/seed", {"seed": seed})


def draw_sample(supervisor, audit, size):
    supervisor.call("PUT", f"{audit}/sample", {"size": size})


def freeze_and_draw(supervisor, audit, size, seed=SEED):
    freeze(supervisor, audit)
    enter_seed(supervisor, audit, seed)
    draw_sample(supervisor, audit, size)
