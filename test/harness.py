"""What the scripts share: the built server, and its database."""
import contextlib, json, os, subprocess, time, urllib.error, urllib.request

TOKEN = "a token for this script only"
MOST_SECONDS = 5  # The slowest request takes under 2 s, and the rest allows for a slower machine.


def send(method, path, body=None, headers={}):
    request = urllib.request.Request(
        os.environ["URL"] + path,
        data=None if body is None else json.dumps(body, separators=(",", ":")).encode(),
        method=method,
        headers={"authorization": f"Bearer {TOKEN}", "content-type": "application/json", **headers},
    )
    try:
        return urllib.request.urlopen(request, timeout=120)
    except urllib.error.HTTPError as refusal:
        return refusal


def call(method, path, body=None, expect=200, headers={}):
    reply = send(method, path, body, headers)
    text = reply.read()
    assert reply.status == expect, (method, path, reply.status, text[:300])
    return json.loads(text) if text.startswith((b"{", b"[")) else None


def wait_until(is_true, what):
    deadline = time.monotonic() + 60
    while not is_true():
        assert time.monotonic() < deadline, f"gave up waiting until {what}"
        time.sleep(0.01)


def is_up():
    try:
        call("GET", "/healthz")
    except OSError:
        return False
    return True


@contextlib.contextmanager
def running_server():
    server = subprocess.Popen([os.environ["PROGRAM"]], env={**os.environ, "ADMIN_TOKEN": TOKEN})
    try:
        wait_until(is_up, "the server is up")
        yield
    finally:
        server.terminate()
        server.wait()


def sql(statement, stdin=""):
    command = ["psql", "-XqAtc", statement, os.environ["DATABASE_URL"]]
    return subprocess.check_output(command, input=stdin, text=True)


def tables():
    return sql("select relname from pg_stat_user_tables").split()


# Postgres plans from statistics. These two let a script choose when they're gathered.

def stop_autovacuum():
    sql(";".join(f"alter table {table} set (autovacuum_enabled = false)" for table in tables()))


def gather_statistics(*only):
    sql(f"analyze {', '.join(only or tables())}")
