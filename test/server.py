"""Starts the built server and calls it, for the scripts here and in slow/."""
import http.client
import json
import os
import subprocess
import time

TOKEN = "a token that's only for this script"

# How many call at once, in the scripts that try that.
CALLERS = 4


def send(method, path, body=None, status=200):
    connection = http.client.HTTPConnection("127.0.0.1", int(os.environ["PORT"]), timeout=120)
    connection.request(
        method,
        path,
        None if body is None else json.dumps(body),
        {"authorization": f"Bearer {TOKEN}", "content-type": "application/json"},
    )
    reply = connection.getresponse()
    text = reply.read()
    connection.close()
    assert reply.status == status, (method, path, reply.status, text[:500])
    return text


def call(method, path, body=None, status=200):
    text = send(method, path, body, status)
    return json.loads(text) if text.startswith(b"{") else None


def add(path, **body):
    return call("POST", path, body, 201)["id"]


def timed(path, method="GET", body=None, status=200):
    began = time.monotonic()
    answer = call(method, path, body, status)
    print(f"{method} {path}: {time.monotonic() - began:.2f} s")
    return answer


def wait_until_up(server):
    for _ in range(600):
        assert server.poll() is None, "the server stopped"
        try:
            return call("GET", "/healthz")
        except (OSError, AssertionError):
            time.sleep(0.1)
    raise TimeoutError("the server didn't start")


def run(*checks):
    server = subprocess.Popen([os.environ["PROGRAM"]], env={**os.environ, "ADMIN_TOKEN": TOKEN})
    try:
        wait_until_up(server)
        for check in checks:
            check()
    finally:
        server.terminate()
        server.wait()
