#!/usr/bin/env python3
"""Fails if an auditor can tell which findings her partner has by timing the refusals.

It needs an idle machine, so the gate leaves it out. Run `stet build && slow/timing.py tmp/main`.
"""
import random, sys, tempfile, time
from driver import invited, serving, signed_in

FINDINGS = 4
TRIES = 30_000
MOST_BIAS = 0.015  # Chance alone is within 0.003 or so.


def share_where_real_is_slower(port, log):
    admin = signed_in(port, "admin")
    (ann, ann_id), (bo, bo_id) = (invited(port, log, admin, name) for name in ["ann", "bo"])
    audit_id = admin.call("audits/add", scope={"name": "Shop"})
    section_id = admin.call("sections/add", audit_id=audit_id, scope={"name": "Cart"})
    round_id = admin.call("rounds/assign", section_id=section_id, first_id=ann_id, second_id=bo_id)
    for _ in range(FINDINGS):
        bo.call("notebook/add", round_id=round_id, barrier={"title": "Trap", "details": "é" * 5000})

    def time_refusal(number):
        start = time.perf_counter_ns()
        status, _ = ann.request("GET", f"/screenshots/{round_id}/{bo_id}/{number}")
        assert status == 404
        return time.perf_counter_ns() - start

    slower = 0
    for _ in range(TRIES):
        real = random.randint(1, FINDINGS)
        missing = real + FINDINGS
        times = {number: time_refusal(number) for number in random.sample([real, missing], 2)}
        slower += times[real] > times[missing]
    return slower / TRIES


with tempfile.TemporaryDirectory() as folder, serving(sys.argv[1], folder) as (port, log):
    share = share_where_real_is_slower(port, log)

print(f"A hidden finding was refused more slowly than a missing one in {share:.1%} of tries.")
sys.exit(abs(share - 0.5) > MOST_BIAS)
