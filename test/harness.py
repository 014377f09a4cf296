"""What the scripts here and in slow/ use to call built servers and read their database. A server
goes by its number, 0 or 1."""
import json
import os
import subprocess
import time
import urllib.error
import urllib.request

PORTS = [int(os.environ["PORT"]), int(os.environ["PORT"]) + 1]


def call(server, method, path, token=None, body=None):
    headers = {"content-type": "application/json"}
    if token:
        headers["authorization"] = f"Bearer {token}"
    data = None if body is None else json.dumps(body).encode()
    url = f"http://127.0.0.1:{PORTS[server % 2]}{path}"
    try:
        reply = urllib.request.urlopen(urllib.request.Request(url, data, headers, method=method), timeout=60)
    except urllib.error.HTTPError as refusal:
        reply = refusal
    return reply.status, reply.read()


def ok(*request):
    status, body = call(*request)
    assert status in (200, 201), (request[:3], status, body)
    return json.loads(body)


def sql(statement):
    command = ["psql", os.environ["DATABASE_URL"], "-XAt", "-v", "ON_ERROR_STOP=1", "-c", statement]
    return subprocess.check_output(command, text=True).strip()


def wait_until(what, condition, seconds=180):
    began = time.monotonic()
    while not condition():
        assert time.monotonic() - began < seconds, f"timed out waiting until {what}"
        time.sleep(0.2)
    print(f"{what} after {time.monotonic() - began:.1f} s", flush=True)


def is_up(server):
    try:
        return call(server, "GET", "/healthz")[0] == 200
    except OSError:
        return False


def join(name):
    return ok(0, "POST", "/join", None, {"name": name, "password": f"{name} has a password"})
