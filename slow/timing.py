#!/usr/bin/env python3
"""Fails if an auditor can tell which findings her partner has by timing the refusals.

It needs an idle machine, so the gate leaves it out. Run `stet build && slow/timing.py tmp/main`.
"""
import http.client, json, os, random, re, socket, subprocess, sys, tempfile, time, uuid

PASSWORD = "a-long-password"
FINDINGS = 4
TRIES = 30_000
MOST_BIAS = 0.015  # Chance alone is within 0.003 or so.


def wait_for(attempt):
    for _ in range(200):
        try:
            if result := attempt():
                return result
        except ConnectionError:
            pass
        time.sleep(0.05)
    sys.exit("the server didn't get there in time")


class Client:
    def __init__(self, port):
        self.connection = http.client.HTTPConnection("127.0.0.1", port, timeout=30)
        self.connection.connect()
        self.headers = {"origin": f"http://127.0.0.1:{port}"}

    def request(self, method, path, body=None, headers={}):
        self.connection.request(method, path, body, self.headers | headers)
        reply = self.connection.getresponse()
        if cookies := reply.headers.get_all("set-cookie"):
            self.headers["cookie"] = "; ".join(cookie.split(";")[0] for cookie in cookies)
        return reply.status, reply.read()

    def call(self, export, **arguments):
        headers = {"content-type": "application/json", "idempotency-key": uuid.uuid4().hex}
        status, body = self.request("POST", f"/_calls/{export}", json.dumps(arguments), headers)
        assert status == 200, (export, status, body)
        return json.loads(body)


def signed_in(port, name):
    client = wait_for(lambda: Client(port))
    client.call("account/sign_in", email=f"{name}@example.com", password=PASSWORD)
    return client


def invited(port, log, admin, name):
    admin.call("people/invite", name=name, email=f"{name}@example.com", role="auditor")
    code = wait_for(lambda: re.search(r"/reset#([\w.-]+)", log.read()))[1]
    Client(port).call("reset/set_password", code=code, password=PASSWORD)
    person = next(it for it in admin.call("people/list") if it["name"] == name)
    return signed_in(port, name), person["id"]


def share_where_real_is_slower(port, log):
    admin = signed_in(port, "admin")
    (ann, ann_id), (bo, bo_id) = (invited(port, log, admin, name) for name in ["ann", "bo"])
    audit_id = admin.call("audits/add", scope={"name": "Shop"})
    section_id = admin.call("sections/add", audit_id=audit_id, scope={"name": "Cart"})
    round_id = admin.call("rounds/assign", section_id=section_id, first_id=ann_id, second_id=bo_id)
    for _ in range(FINDINGS):
        bo.call("notebook/add", round_id=round_id, barrier={"title": "Trap", "details": "é" * 5000})

    def time_refusal(number):
        start = time.perf_counter_ns()
        status, _ = ann.request("GET", f"/screenshots/{round_id}/{bo_id}/{number}")
        assert status == 404
        return time.perf_counter_ns() - start

    slower = 0
    for _ in range(TRIES):
        real = random.randint(1, FINDINGS)
        missing = real + FINDINGS
        times = {number: time_refusal(number) for number in random.sample([real, missing], 2)}
        slower += times[real] > times[missing]
    return slower / TRIES


with socket.create_server(("127.0.0.1", 0)) as spare:
    port = spare.getsockname()[1]

with tempfile.TemporaryDirectory() as folder, open(f"{folder}/log", "w") as output:
    settings = {"PORT": str(port), "DATA": f"{folder}/data", "SMTP": "log"}
    settings |= {"ADMIN_EMAIL": "admin@example.com", "ADMIN_PASSWORD": PASSWORD}
    server = subprocess.Popen([sys.argv[1]], env=os.environ | settings, stdout=output, stderr=output)
    try:
        share = share_where_real_is_slower(port, open(output.name))
    finally:
        server.terminate()
        server.wait()

print(f"A hidden finding was refused more slowly than a missing one in {share:.1%} of tries.")
sys.exit(abs(share - 0.5) > MOST_BIAS)
