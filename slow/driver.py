"""Starts a built server and calls it, for the scripts in this folder."""
import contextlib, http.client, json, os, re, socket, subprocess, sys, time, uuid

PASSWORD = "a-long-password"


def wait_for(attempt):
    for _ in range(200):
        try:
            if result := attempt():
                return result
        except ConnectionError:
            pass
        time.sleep(0.05)
    sys.exit("the server didn't get there in time")


class Client:
    def __init__(self, port):
        self.connection = http.client.HTTPConnection("127.0.0.1", port, timeout=30)
        self.connection.connect()
        self.headers = {"origin": f"http://127.0.0.1:{port}"}

    def request(self, method, path, body=None, headers={}):
        self.connection.request(method, path, body, self.headers | headers)
        reply = self.connection.getresponse()
        if cookies := reply.headers.get_all("set-cookie"):
            self.headers["cookie"] = "; ".join(cookie.split(";")[0] for cookie in cookies)
        return reply.status, reply.read()

    def call(self, export, **arguments):
        headers = {"content-type": "application/json", "idempotency-key": uuid.uuid4().hex}
        status, body = self.request("POST", f"/_calls/{export}", json.dumps(arguments), headers)
        assert status == 200, (export, status, body)
        return json.loads(body)


def signed_in(port, name):
    client = wait_for(lambda: Client(port))
    client.call("account/sign_in", email=f"{name}@example.com", password=PASSWORD)
    return client


def invited(port, log, admin, name):
    admin.call("people/invite", name=name, email=f"{name}@example.com", role="auditor")
    code = wait_for(lambda: re.search(r"/reset#([\w.-]+)", log.read()))[1]
    Client(port).call("reset/set_password", code=code, password=PASSWORD)
    person = next(it for it in admin.call("people/list") if it["name"] == name)
    return signed_in(port, name), person["id"]


@contextlib.contextmanager
def serving(program, folder):
    """Gives the server's port and its log, which has the mail that it would send."""
    with socket.create_server(("127.0.0.1", 0)) as spare:
        port = spare.getsockname()[1]

    settings = {"PORT": str(port), "DATA": f"{folder}/data", "SMTP": "log"}
    settings |= {"ADMIN_EMAIL": "admin@example.com", "ADMIN_PASSWORD": PASSWORD}
    with open(f"{folder}/log", "w") as output, open(output.name) as log:
        server = subprocess.Popen([program], env=os.environ | settings, stdout=output, stderr=output)
        try:
            yield port, log
        finally:
            server.terminate()
            server.wait()
