#!/usr/bin/env python3
"""Fails unless someone who joined by herself still signs in, and a code that's left over is useless.

It needs a build of commit 431f831, when anyone could join, so the gate leaves it out.
Run `stet build && slow/upgrade.py OLD_BUILD tmp/main`.
"""
import json, re, sys, tempfile
from driver import PASSWORD, Client, serving, signed_in, wait_for


def joining(name, code):
    return {"name": name, "email": f"{name}@example.com", "password": PASSWORD, "code": code}


def mailed_code(port, log, name):
    wait_for(lambda: Client(port)).call("account/join", **joining(name, None))
    return wait_for(lambda: re.search(r"mail: +(\w+-\w+-\w+)\n", log.read()))[1]


with tempfile.TemporaryDirectory() as folder:
    with serving(sys.argv[1], folder) as (port, log):
        code = mailed_code(port, log, "ann")
        Client(port).call("account/join", **joining("ann", code))
        unused_code = mailed_code(port, log, "bo")

    with serving(sys.argv[2], folder) as (port, _):
        assert signed_in(port, "ann").call("account/my_name") == "ann"
        body, headers = json.dumps(joining("bo", unused_code)), {"content-type": "application/json"}
        status, reply = Client(port).request("POST", "/_calls/account/join", body, headers)
        assert status == 403 and b"You need an invitation" in reply, (status, reply)
        people = signed_in(port, "admin").call("people/list")
        assert sorted(person["name"] for person in people) == ["Admin", "ann"]

print("An account from the old build still signs in, and its unused code is refused.")
