"""Starts and calls the built server, for load.py and slow/large_lists.py. It isn't a test itself."""
import json
import os
import secrets
import subprocess
import sys
import time
import traceback
import urllib.error
import urllib.request

PORT = int(os.environ["PORT"])
ADMIN = secrets.token_hex(16)
EMPTY_FILE = {"fields": {}, "allowances": {}}
opener = urllib.request.build_opener(urllib.request.ProxyHandler({}))


def call(token, method, path, body=None, copy=0):
    request = urllib.request.Request(
        f"http://127.0.0.1:{PORT + copy}{path}",
        data=None if body is None else json.dumps(body, separators=(",", ":")).encode(),
        headers={"Authorization": f"Bearer {token}", "Content-Type": "application/json"},
        method=method,
    )
    try:
        with opener.open(request, timeout=60) as reply:
            return json.load(reply)
    except urllib.error.HTTPError as refusal:
        raise AssertionError(f"{method} {path}: {refusal.code} {refusal.read()[:300]}") from None


def wait_until_up(copy):
    for _ in range(600):
        try:
            return call(ADMIN, "GET", "/countries", copy=copy)
        except OSError:
            time.sleep(0.1)
    raise AssertionError("the server didn't start")


def add_country(code, rules):
    call(ADMIN, "POST", "/countries", {"code": code, "name": code})
    account = {"name": code.lower(), "role": "coordinator", "country": code}
    token = call(ADMIN, "POST", "/accounts", account)["token"]
    call(token, "PUT", "/rulebook", rules)
    return token


def add_headquarters(name):
    return call(ADMIN, "POST", "/accounts", {"name": name, "role": "headquarters"})["token"]


def hire(token, worker, details, copy=0, number=None):
    new = {"worker": worker, "name": "Ada", "local_number": number, "details": details}
    return call(token, "POST", "/files", new, copy)["local_number"]


def edit_file(token, worker, details):
    call(token, "PUT", f"/files/{worker}", {"name": "Ada", "details": details})


def correct(token, worker, details, number, copy=0):
    new = {"name": "Ada", "local_number": number, "details": details}
    return call(token, "PUT", f"/files/{worker}", new, copy)["local_number"]


def open_transfer(token, worker, details, destination, copy=0, start_date=None):
    hire(token, worker, details, copy)
    new = {"worker": worker, "destination": destination, "start_date": start_date}
    opened = call(token, "POST", "/transfers", new, copy)
    return f"/transfers/{opened['id']}"


def sign(token, path, copy=0):
    version = call(token, "GET", path, copy=copy)["version"]
    return call(token, "POST", f"{path}/sign-off", {"version": version}, copy)


def schedule(source, destination, code, worker, details, date):
    path = open_transfer(source, worker, details, code, start_date=date)
    sign(source, path)
    assert sign(destination, path)["scheduled"]


def payroll(token, period):
    items, after = [], ""
    while after is not None:
        page = call(token, "GET", f"/payroll?{period}&after={after}")
        items += page["items"]
        after = page.get("next")
    return items


def begin_day(date):
    """Postgres's clock can't be set, so this turns the calendar as a day's first request would."""
    turn = f"update calendar set today = '{date}', is_settled = false"
    subprocess.run(["psql", "-Xq", os.environ["DATABASE_URL"], "-c", turn], check=True)


def run(*parts):
    """Runs every part, even if an earlier one fails."""
    servers, failed = [], []
    try:
        for copy in range(2):
            settings = {**os.environ, "PORT": str(PORT + copy), "ADMIN_TOKEN": ADMIN}
            servers.append(subprocess.Popen([os.environ["PROGRAM"]], env=settings))
            wait_until_up(copy)
        for part in parts:
            began = time.monotonic()
            try:
                part()
            except AssertionError:
                traceback.print_exc()
                failed.append(part.__name__)
            print(f"{part.__name__}: {time.monotonic() - began:.1f} s")
    finally:
        for server in servers:
            server.terminate()
        for server in servers:
            server.wait()
    if failed:
        sys.exit(f"failed: {', '.join(failed)}")
