#!/usr/bin/env python3
"""Plays the largest game through the built server, which starts with no data:
12 players, 100 years, and then a full pool of things that each have as many words as will fit.
It then plays another with that pool from the start, and an anniversary every three years.
After each, it corrects every thing."""
from built_server import Player, serving


def play_year(players, id, number):
    giver = players[number % len(players)]
    giver.call("giving/begin", id=id)
    year = giver.call("years/current", id=id)
    charm = f"été{number:017}"
    clue = ["night" if year["is_anniversary"] else charm, "warm", "tall"]
    giver.call("giving/give_clue", id=id, year_id=year["id"], new_charm=charm, clue=clue)
    for player in players:
        if player is not giver:
            player.call("guessing/guess", id=id, year_id=year["id"], place=year["target"])


def play_century(players, first_pool_size, interval):
    host = players[0]
    things = [f"{n:03}" + " é-ü" * 9 for n in range(300)]
    id = host.call(
        "bracelets/start",
        title="Century",
        charms=["warm", "tall", "night"],
        things="\n".join(things[:first_pool_size]),
        anniversary_interval=interval,
    )["id"]
    code = host.call("bracelets/one", id=id)["invitation_code"]
    for player in players:
        player.call("players/join", code=code)
    for number in range(100):
        play_year(players, id, number)

    added = host.call("pools/add", id=id, things="\n".join(things))
    assert added["count"] == 300 - first_pool_size
    assert added["repeats_notice"].startswith(f"Skipped {first_pool_size} lines as repeats: “{things[0]}”")

    # This is the most lines that can be sent at once.
    host.call("pools/correct", id=id, thing=things[0], name="x")
    added = host.call("pools/add", id=id, things="X\n" * 30_000)
    assert added == {"count": 0, "repeats_notice": "Skipped 30,000 lines as repeats: “X”, “X”, “X” and 29,997 more."}
    host.call("pools/correct", id=id, thing="x", name=things[0])

    [summary] = [it for it in host.call("bracelets/mine") if it["id"] == id]
    assert summary["status"] == "full" and len(summary["charms"]) == 103
    years = host.call("years/past", id=id)
    assert sum(guess["place"] == year["target"] for year in years for guess in year["guesses"]) == 1100

    for thing in things:
        host.call("pools/correct", id=id, thing=thing, name=thing.upper())
    assert host.call("bracelets/one", id=id)["pool"] == [thing.upper() for thing in things]
    played = [year["candidates"][year["target"]] for year in years]
    corrected = [{**year, "target_now": target.upper()} for year, target in zip(years, played)]
    assert host.call("years/past", id=id) == corrected
    return [year["number"] for year in years if year["is_anniversary"]]


with serving():
    friends = [Player(f"player{n}") for n in range(12)]
    assert play_century(friends, first_pool_size=6, interval=None) == []
    assert play_century(friends, first_pool_size=300, interval=3) == list(range(3, 100, 3))
