#!/usr/bin/env python3
"""Floods one oven day of the built server, and then makes each call that reads or changes it.

Each has to work within a second. Filling the day takes about a minute, so the gate leaves this out.
Run it on Linux, from the project's top: stet build && slow/crowded_day.py
"""
import datetime, http.client, json, os, re, socket, subprocess, sys, tempfile, time, uuid

NEIGHBORS = 800
PASSWORD = "a-long-password"
BAKE = {
    "dish": "🥖" * 60,
    "note": "🥖" * 300,
    "needs": {"tins": 1, "heat": {"coolest": 50, "hottest": 350}, "bake_minutes": 15, "rise_minutes": 0},
}


class Client:
    def __init__(self, port, number):
        # Each has an address of its own, since the server limits how many may join from one.
        self.port, self.source, self.cookies = port, f"127.0.{number // 250}.{number % 250 + 2}", {}

    def call(self, name, /, **arguments):
        connection = http.client.HTTPConnection("127.0.0.1", self.port, 60, (self.source, 0))
        connection.request("POST", f"/_calls/{name}", json.dumps(arguments), {
            "content-type": "application/json",
            "cookie": "; ".join(self.cookies.values()),
            "idempotency-key": str(uuid.uuid4()),
            "origin": f"http://127.0.0.1:{self.port}",
        })
        reply = connection.getresponse()
        body = reply.read()
        for cookie in reply.headers.get_all("set-cookie", []):
            self.cookies[cookie.split("=")[0]] = cookie.split(";")[0]
        if reply.status >= 300:
            sys.exit(f"{name} was refused with {reply.status}: {body.decode()}")
        return json.loads(body) if body else None

    def call_quickly(self, name, /, **arguments):
        began = time.monotonic()
        result = self.call(name, **arguments)
        seconds = time.monotonic() - began
        print(f"{name}: {seconds:.2f} s")
        if seconds > 1:
            sys.exit(f"{name} took over a second")
        return result


def read_until(log, pattern):
    text, deadline = "", time.monotonic() + 30
    while not (found := re.search(pattern, text)):
        if time.monotonic() > deadline:
            sys.exit(f"the server never logged {pattern}")
        time.sleep(0.005)
        text += log.read()
    return found


def flood(port, log):
    read_until(log, r"ready \d+")
    baker = Client(port, 0)
    baker.call("account/sign_in", email="baker@example.com", password=PASSWORD)
    setup = {"opens": "13:00", "oven": {"start_heat": 260, "hours": 10}, "note": ""}
    date = datetime.date.today() + datetime.timedelta(days=7)
    day_id = baker.call("days/add", zone_name="UTC", date=str(date), setup=setup)

    for number in range(1, NEIGHBORS + 1):
        neighbor = Client(port, number)
        account = {"name": f"Neighbor {number}", "email": f"n{number}@example.com", "password": PASSWORD}
        neighbor.call("account/join", code=None, **account)
        neighbor.call("account/join", code=read_until(log, r"mail:   (\w{4}-\w{4}-\w{4})")[1], **account)
        for _ in range(10 if number < NEIGHBORS else 9):
            neighbor.call("requests/ask", day_id=day_id, bake=BAKE)

    # That's all but one of the 480 places for a tin that the day has.
    entries = baker.call_quickly("yard/board", day_id=day_id)["entries"]
    for i, entry in enumerate(entries[:479]):
        baker.call("yard/place", seen=entry["version"], start=i // 12 * 15)

    neighbor.call_quickly("requests/ask", day_id=day_id, bake=BAKE)
    own = neighbor.call_quickly("requests/mine")[0]
    neighbor.call_quickly("requests/withdraw", seen=own["version"])
    baker.call_quickly("yard/calendar")
    baker.call_quickly("yard/place", seen=entries[479]["version"], start=585)
    baker.call_quickly("yard/decline", seen=entries[480]["version"], reason="Full.")
    baker.call_quickly("yard/reopen", seen=baker.call("yard/board", day_id=day_id)["entries"][0]["version"])
    later = {"was": setup, "now": {**setup, "opens": "13:20"}}
    baker.call_quickly("replanning/change_day", day_id=day_id, change=later)
    day = baker.call("yard/board", day_id=day_id)["day"]
    baker.call_quickly("replanning/call_off", seen=day, reason="No wood.")


with tempfile.TemporaryDirectory() as folder:
    with socket.create_server(("127.0.0.1", 0)) as spare:
        free_port = spare.getsockname()[1]
    settings = {
        "PORT": str(free_port),
        "DATA": f"{folder}/data",
        "SMTP": "log",
        "ADMIN_EMAIL": "baker@example.com",
        "ADMIN_PASSWORD": PASSWORD,
    }
    with open(f"{folder}/log", "w") as output, open(f"{folder}/log") as log:
        server = subprocess.Popen(["tmp/main"], env=os.environ | settings, stdout=output, stderr=output)
        try:
            flood(free_port, log)
        finally:
            server.terminate()
            server.wait()
