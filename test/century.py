#!/usr/bin/env python3
"""Plays the largest game through the built server, which starts with no data:
12 players, 100 years, and then a full pool of things that each have as many words as will fit.
It then plays another with that pool from the start, and an anniversary every three years."""
import json, os, re, subprocess, time, urllib.request, uuid

URL = os.environ["URL"]
slowest = {}


class Player:
    def __init__(self, name):
        self.cookie = ""
        account = dict(name=name, email=f"{name}@example.com", password="a long password")
        log_size = os.path.getsize("server.log")
        self.call("account/join", **account, code=None)
        self.call("account/join", **account, code=wait_for(lambda: mailed_code(log_size)))

    def call(self, export, **arguments):
        headers = {
            "Content-Type": "application/json",
            "Cookie": self.cookie,
            "Idempotency-Key": uuid.uuid4().hex,
            "Origin": URL,
        }
        request = urllib.request.Request(f"{URL}/_calls/{export}", json.dumps(arguments).encode(), headers)
        started = time.monotonic()
        with urllib.request.urlopen(request, timeout=30) as reply:
            self.cookie = reply.headers.get("Set-Cookie", self.cookie).split(";")[0]
            result = json.load(reply)
        slowest[export] = max(slowest.get(export, 0), time.monotonic() - started)
        return result


def mailed_code(log_size):
    with open("server.log") as log:
        log.seek(log_size)
        found = re.search(r"mail: +(\w{4}-\w{4}-\w{4})", log.read())
    return found and found[1]


def is_serving():
    try:
        return urllib.request.urlopen(f"{URL}/healthz", timeout=5).status == 200
    except OSError:
        return False


def wait_for(find):
    for _ in range(600):
        if found := find():
            return found
        time.sleep(0.05)
    raise TimeoutError("the server didn't get there in 30 seconds")


def play_year(players, id, number):
    giver = players[number % len(players)]
    giver.call("giving/begin", id=id)
    year = giver.call("years/current", id=id)
    charm = f"été{number:017}"
    clue = ["night" if year["is_anniversary"] else charm, "warm", "tall"]
    giver.call("giving/give_clue", id=id, year_id=year["id"], new_charm=charm, clue=clue)
    for player in players:
        if player is not giver:
            player.call("guessing/guess", id=id, year_id=year["id"], place=year["target"])


def play_century(players, first_pool_size, interval):
    host = players[0]
    things = [f"{n:03}" + " é-ü" * 9 for n in range(300)]
    id = host.call(
        "bracelets/start",
        title="Century",
        charms=["warm", "tall", "night"],
        things="\n".join(things[:first_pool_size]),
        anniversary_interval=interval,
    )
    code = host.call("bracelets/one", id=id)["invitation_code"]
    for player in players:
        player.call("players/join", code=code)
    for number in range(100):
        play_year(players, id, number)

    assert host.call("pools/add", id=id, things="\n".join(things)) == 300 - first_pool_size
    [summary] = [it for it in host.call("bracelets/mine") if it["id"] == id]
    assert summary["status"] == "full" and len(summary["charms"]) == 103
    years = host.call("years/past", id=id)
    assert sum(guess["place"] == year["target"] for year in years for guess in year["guesses"]) == 1100
    return [year["number"] for year in years if year["is_anniversary"]]


with open("server.log", "w") as log:
    settings = {**os.environ, "SMTP": "log"}
    server = subprocess.Popen([os.environ["PROGRAM"]], env=settings, stdout=log, stderr=log)
try:
    wait_for(is_serving)
    friends = [Player(f"player{n}") for n in range(12)]
    assert play_century(friends, first_pool_size=6, interval=None) == []
    assert play_century(friends, first_pool_size=300, interval=3) == list(range(3, 100, 3))
finally:
    server.terminate()
    server.wait()
    for export, seconds in slowest.items():
        print(f"{export}: at most {seconds * 1000:.0f} ms")
