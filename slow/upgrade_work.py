#!/usr/bin/env python3
"""Fails unless an auditor whom an earlier build assigned is "not finished" until she next works.

It needs a build of commit 7c9a6e8, from before work was noted, so the gate leaves it out.
Run `stet build && slow/upgrade_work.py OLD_BUILD tmp/main`.
"""
import re, sys, tempfile
from driver import invited, serving, signed_in

LATELY = "worked in the last day"


def statuses(viewer, round_id):
    """Reads the round's screen, as the server first draws it."""
    status, page = viewer.request("GET", f"/rounds/{round_id}", headers={"accept": "text/html"})
    assert status == 200, status
    return re.findall(f"not finished|not started|{LATELY}", page.decode())


with tempfile.TemporaryDirectory() as folder:
    with serving(sys.argv[1], folder) as (port, log):
        lead = signed_in(port, "admin")
        (ann, ann_id), (_, bo_id), (_, cy_id) = [invited(port, log, lead, name) for name in ["ann", "bo", "cy"]]
        audit_id = lead.call("audits/add", scope={"name": "Shop"})
        section_id = lead.call("sections/add", audit_id=audit_id, scope={"name": "Cart"})
        round_id = lead.call("rounds/assign", section_id=section_id, first_id=ann_id, second_id=bo_id)
        ann.call("notebook/add", round_id=round_id, barrier={"title": "No label"})

    with serving(sys.argv[2], folder) as (port, _):
        lead, bo = signed_in(port, "admin"), signed_in(port, "bo")
        assert statuses(lead, round_id) == ["not finished", "not finished"]

        # These are the calls that her page makes when she opens it and records a finding.
        bo.call("notebook/note_work", round_id=round_id)
        bo.call("notebook/add", round_id=round_id, barrier={"title": "No name"})
        assert statuses(lead, round_id) == statuses(bo, round_id) == ["not finished", LATELY]

        lead.call("rounds/replace_auditor", round_id=round_id, leaver_id=ann_id, newcomer_id=cy_id)
        assert statuses(lead, round_id) == ["not started", LATELY]
        lead.call("rounds/replace_auditor", round_id=round_id, leaver_id=cy_id, newcomer_id=ann_id)
        assert statuses(lead, round_id) == ["not finished", LATELY]

print("The old build's auditors were not finished until they worked.")
