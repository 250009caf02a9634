"""What the scripts share: unpacking old data, starting the built server, and calling it as a player."""
import contextlib, json, os, re, subprocess, time, urllib.request, uuid, zipfile

URL = os.environ["URL"]
slowest = {}


class Player:
    def __init__(self, name, has_account=False):
        self.cookie = ""
        account = dict(name=name, email=f"{name}@example.com", password="a long password")
        if has_account:
            self.call("account/sign_in", email=account["email"], password=account["password"])
            return

        log_size = os.path.getsize("server.log")
        self.call("account/join", **account, code=None)
        self.call("account/join", **account, code=wait_for(lambda: mailed_code(log_size)))

    def call(self, export, **arguments):
        headers = {
            "Content-Type": "application/json",
            "Cookie": self.cookie,
            "Idempotency-Key": uuid.uuid4().hex,
            "Origin": URL,
        }
        request = urllib.request.Request(f"{URL}/_calls/{export}", json.dumps(arguments).encode(), headers)
        started = time.monotonic()
        with urllib.request.urlopen(request, timeout=30) as reply:
            self.cookie = reply.headers.get("Set-Cookie", self.cookie).split(";")[0]
            result = json.load(reply)
        slowest[export] = max(slowest.get(export, 0), time.monotonic() - started)
        return result


def mailed_code(log_size):
    with open("server.log") as log:
        log.seek(log_size)
        found = re.search(r"mail: +(\w{4}-\w{4}-\w{4})", log.read())
    return found and found[1]


def is_serving():
    try:
        return urllib.request.urlopen(f"{URL}/healthz", timeout=5).status == 200
    except OSError:
        return False


def wait_for(find):
    for _ in range(600):
        if found := find():
            return found
        time.sleep(0.05)
    raise TimeoutError("the server didn't get there in 30 seconds")


def unpack_old_data(zip_name):
    """Unpacks an older build's data where the server will find it. Returns the replies in shown.json."""
    zipfile.ZipFile(os.path.join(os.path.dirname(__file__), zip_name)).extractall()
    with open("shown.json") as shown:
        return json.load(shown)


@contextlib.contextmanager
def serving():
    with open("server.log", "w") as log:
        settings = {**os.environ, "SMTP": "log"}
        server = subprocess.Popen([os.environ["PROGRAM"]], env=settings, stdout=log, stderr=log)
    try:
        wait_for(is_serving)
        yield
    finally:
        server.terminate()
        server.wait()
        for export, seconds in slowest.items():
            print(f"{export}: at most {seconds * 1000:.0f} ms")
