#!/usr/bin/env python3
"""Floods an oven day of the built server, and then makes each call that reads or changes it. A second
day, which has opened, is flooded for the readings and the largest replan.

Each has to work within a second. Filling the day and waiting for its doughs to be shaped takes some
minutes, so the gate leaves this out.
Run it on Linux, from the project's top: stet build && slow/crowded_day.py
"""
import datetime, http.client, json, os, re, socket, subprocess, sys, tempfile, time, uuid

NEIGHBORS = 800
PLACED = 479  # That's all but one of the 480 places for a tin that the day has.
PASSWORD = "a-long-password"
BAKE = {
    "dish": "🥖" * 60,
    "note": "🥖" * 300,
    "needs": {"tins": 1, "heat": {"coolest": 50, "hottest": 350}, "bake_minutes": 15, "rise_minutes": 0},
}


class Client:
    def __init__(self, port, number):
        # Each has an address of its own, since the server limits how many may join from one.
        self.port, self.source, self.cookies = port, f"127.0.{number // 250}.{number % 250 + 2}", {}

    def call(self, name, /, **arguments):
        connection = http.client.HTTPConnection("127.0.0.1", self.port, 60, (self.source, 0))
        connection.request("POST", f"/_calls/{name}", json.dumps(arguments), {
            "content-type": "application/json",
            "cookie": "; ".join(self.cookies.values()),
            "idempotency-key": str(uuid.uuid4()),
            "origin": f"http://127.0.0.1:{self.port}",
        })
        reply = connection.getresponse()
        body = reply.read()
        for cookie in reply.headers.get_all("set-cookie", []):
            self.cookies[cookie.split("=")[0]] = cookie.split(";")[0]
        if reply.status >= 300:
            sys.exit(f"{name} was refused with {reply.status}: {body.decode()}")
        return json.loads(body) if body else None

    def call_quickly(self, name, /, **arguments):
        began = time.monotonic()
        result = self.call(name, **arguments)
        seconds = time.monotonic() - began
        print(f"{name}: {seconds:.2f} s")
        if seconds > 1:
            sys.exit(f"{name} took over a second")
        return result


def read_until(log, pattern):
    text, deadline = "", time.monotonic() + 30
    while not (found := re.search(pattern, text)):
        if time.monotonic() > deadline:
            sys.exit(f"the server never logged {pattern}")
        time.sleep(0.005)
        text += log.read()
    return found


# The board's order won't do, since two requests can be asked in the same instant.
def with_ids(entries, ids):
    by_id = {entry["id"]: entry for entry in entries}
    return [by_id[id] for id in ids]


def flood(port, log):
    read_until(log, r"ready \d+")
    baker = Client(port, 0)
    baker.call("account/sign_in", email="baker@example.com", password=PASSWORD)
    # The oven opens in an hour, in a zone where a later opening is still on the same date.
    opening = int(time.time()) // 60 + 60
    zone_name, offset = ("UTC", 0) if opening % 1440 < 1380 else ("Asia/Tokyo", 540)
    local = datetime.datetime(1970, 1, 1) + datetime.timedelta(minutes=opening + offset)
    setup = {"opens": f"{local:%H:%M}", "oven": {"start_heat": 260, "hours": 10}, "note": ""}
    day_id = baker.call("days/add", zone_name=zone_name, date=str(local.date()), setup=setup)

    neighbors = []
    for number in range(1, NEIGHBORS + 1):
        neighbor = Client(port, number)
        account = {"name": f"Neighbor {number}", "email": f"n{number}@example.com", "password": PASSWORD}
        neighbor.call("account/join", code=None, **account)
        neighbor.call("account/join", code=read_until(log, r"mail:   (\w{4}-\w{4}-\w{4})")[1], **account)
        neighbors.append(neighbor)

    askers = [neighbor for neighbor in neighbors for _ in range(10)][:-1]
    for asker in askers[PLACED:]:
        asker.call("requests/ask", day_id=day_id, bake=BAKE)

    # Every placed dough is shaped in the same minute, so a shift has to warn of each and save it.
    shaping = int(time.time()) // 60 + 2
    ids = []
    for i, asker in enumerate(askers[:PLACED]):
        needs = {**BAKE["needs"], "rise_minutes": opening + i // 12 * 15 - shaping}
        ids.append(asker.call("requests/ask", day_id=day_id, bake={**BAKE, "needs": needs}))
    entries = baker.call_quickly("yard/board", day_id=day_id)["entries"]
    doughs, waiting = with_ids(entries, ids), entries[:2]
    for i, entry in enumerate(doughs):
        baker.call("yard/place", seen=entry["version"], start=i // 12 * 15)
    time.sleep((shaping + 1) * 60 - time.time())

    neighbor.call_quickly("requests/ask", day_id=day_id, bake=BAKE)
    own = neighbor.call_quickly("requests/mine")[0]
    neighbor.call_quickly("requests/withdraw", seen=own["version"])
    dough = doughs[0]["bake"]
    correction = {"was": dough, "now": {**dough, "dish": "🍞" * 60, "note": "🍞" * 300}}
    askers[0].call_quickly("requests/change", id=doughs[0]["id"], change=correction)
    baker.call_quickly("yard/calendar")
    baker.call_quickly("yard/place", seen=waiting[0]["version"], start=585)
    baker.call_quickly("yard/decline", seen=waiting[1]["version"], reason="Full.")
    baker.call_quickly("yard/reopen", seen=baker.call("yard/board", day_id=day_id)["entries"][1]["version"])
    later = {**setup, "opens": f"{local + datetime.timedelta(minutes=20):%H:%M}"}
    warned = baker.call_quickly("replanning/shift_cautions", day_id=day_id, opens=later["opens"])
    if len(warned) != PLACED:
        sys.exit(f"the shift warns of {len(warned)} doughs")
    baker.call_quickly("replanning/change_day", day_id=day_id, change={"was": setup, "now": later}, warned=warned)
    [shaped] = with_ids(baker.call("yard/board", day_id=day_id)["entries"], ids[-1:])
    warning = {"id": shaped["id"], "concern": {"rises_again": shaped["bake"]["needs"]["rise_minutes"]}}
    baker.call_quickly("yard/reopen", seen=shaped["version"], warned=[warning])
    first_id = baker.call("people/list")[1]["id"]
    baker.call_quickly("people/count_to_decline", id=first_id)
    baker.call_quickly("people/set_disabled", id=first_id, is_disabled=True)
    day = baker.call("yard/board", day_id=day_id)["day"]
    baker.call_quickly("replanning/call_off", seen=day, reason="No wood.")
    replan(baker, neighbors[1:])


def replan(baker, neighbors):
    now = datetime.datetime.now(datetime.timezone.utc)
    setup = {"opens": f"{now:%H:%M}", "oven": {"start_heat": 300, "hours": 10}, "note": ""}
    day_id = baker.call("days/add", zone_name="UTC", date=str(now.date()), setup=setup)

    # Each slot is full of bakes that can't stand a degree more. After a hotter reading they all need
    # the next slot, so every move has to wait for a later bake's.
    shares = [1000, 857, 735, 630, 540, 463, 397, 340, 291, 250, 214]
    def expected(minute):
        hour, past = divmod(minute, 60)
        return 20 + 280 * (shares[hour] * (60 - past) + shares[hour + 1] * past) // 60_000

    starts = [start for start in range(30, 585, 15) for _ in range(12)]
    askers = [neighbor for neighbor in neighbors for _ in range(10)]
    ids = []
    for asker, start in zip(askers, starts):
        heat = {"coolest": expected(start + 10), "hottest": expected(start)}
        needs = {**BAKE["needs"], "heat": heat, "bake_minutes": 5}
        ids.append(asker.call("requests/ask", day_id=day_id, bake={**BAKE, "needs": needs}))
    for entry, start in zip(with_ids(baker.call("yard/board", day_id=day_id)["entries"], ids), starts):
        baker.call("yard/place", seen=entry["version"], start=start)
    for asker in askers[len(starts):]:
        asker.call("requests/ask", day_id=day_id, bake=BAKE)

    minute = baker.call("yard/board", day_id=day_id)["now"]
    baker.call_quickly("readings/give", day_id=day_id, heat=expected(minute) + 9)
    proposal = baker.call_quickly("proposals/propose", day_id=day_id)
    if len(proposal["moves"]) != len(starts):
        sys.exit(f"the replan has {len(proposal['moves'])} moves, and not {len(starts)}")
    baker.call_quickly("proposals/confirm", day_id=day_id, seen=proposal)
    latest = baker.call("yard/board", day_id=day_id)["day"]["oven"]["readings"][-1]
    baker.call_quickly("readings/take_back", day_id=day_id, seen=latest)


with tempfile.TemporaryDirectory() as folder:
    with socket.create_server(("127.0.0.1", 0)) as spare:
        free_port = spare.getsockname()[1]
    settings = {
        "PORT": str(free_port),
        "DATA": f"{folder}/data",
        "SMTP": "log",
        "ADMIN_EMAIL": "baker@example.com",
        "ADMIN_PASSWORD": PASSWORD,
    }
    with open(f"{folder}/log", "w") as output, open(f"{folder}/log") as log:
        server = subprocess.Popen(["tmp/main"], env=os.environ | settings, stdout=output, stderr=output)
        try:
            flood(free_port, log)
        finally:
            server.terminate()
            server.wait()
