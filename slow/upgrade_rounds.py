#!/usr/bin/env python3
"""Fails unless rounds from before merging open, with the later ones waiting to be merged.

It needs a build of commit c128b26, from before merging, so the gate leaves it out.
Run `stet build && slow/upgrade_rounds.py OLD_BUILD tmp/main`.
"""
import csv, io, sys, tempfile
from driver import invited, serving, signed_in


def paired(lead, section_id, auditors, counts, matches):
    (_, first_id), (_, second_id) = auditors
    round_id = lead.call("rounds/assign", section_id=section_id, first_id=first_id, second_id=second_id)
    for (auditor, _), count in zip(auditors, counts):
        for number in range(count):
            auditor.call("notebook/add", round_id=round_id, barrier={"title": f"Problem {number}"})
        auditor.call("notebook/finish", round_id=round_id, seen=list(range(1, count + 1)))
    pairs = [{"first": number, "second": number} for number in range(1, matches + 1)]
    for pair in pairs:
        lead.call("pairing/pair", round_id=round_id, chosen=pair)
    lead.call("pairing/mark_done", round_id=round_id, seen=pairs)
    return round_id


def results(lead, audit_id):
    ranked = lead.call("audits/overview", id=audit_id)["ranked"]
    return {it["name"]: (*it["tally"].values(), it.get("round_to_merge")) for it in ranked}


def row_count(lead, path):
    return len(list(csv.reader(io.StringIO(lead.request("GET", path)[1].decode())))) - 1


with tempfile.TemporaryDirectory() as folder:
    with serving(sys.argv[1], folder) as (port, log):
        lead = signed_in(port, "admin")
        people = [invited(port, log, lead, name) for name in ["ann", "bo", "cy", "di"]]
        audit_id = lead.call("audits/add", scope={"name": "Shop"})
        for name in ["Search", "Cart"]:
            section_id = lead.call("sections/add", audit_id=audit_id, scope={"name": name})
            paired(lead, section_id, people[:2], (12, 9), 3)
        round_id = paired(lead, section_id, people[2:], (10, 8), 4)

    with serving(sys.argv[2], folder) as (port, _):
        lead = signed_in(port, "admin")
        assert results(lead, audit_id) == {"Cart": (12, 9, 3, 2), "Search": (12, 9, 3, None)}
        assert [it["id"] for it in lead.call("rounds/my_work")["to_merge"]] == [round_id]

        shown = lead.call("merging/of_round", round_id=round_id)["barriers"]
        for known, barrier in zip(shown["only_known"][:9], shown["only_new"]):
            lead.call("merging/link", chosen={"known": known["id"], "barrier": barrier["id"]})
        version = lead.call("merging/of_round", round_id=round_id)["version"]
        lead.call("merging/mark_done", round_id=round_id, seen=version)
        assert results(lead, audit_id) == {"Cart": (18, 14, 9, None), "Search": (12, 9, 3, None)}
        assert row_count(lead, f"/reports/{audit_id}/barriers") == 23 + 18
        assert row_count(lead, f"/reports/{audit_id}") == 39 + 21

print("The old build's second round waited, and was merged.")
