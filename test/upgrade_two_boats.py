#!/usr/bin/env python3
"""Starts the built server on data from a build that took "Bo's boat" and "Bo’s boat" for two things.
Ann hosts Bo and Cy, with both boats in a pool of six, and year 1 is open. shown.json has what that
build sent Ann."""
from built_server import Player, serving, unpack_old_data

game, first_year = unpack_old_data("two_boats.zip")
id = game["id"]


def finish_year(giver, guessers, charm):
    year = giver.call("years/current", id=id)
    assert sorted(year["candidates"]) == sorted(game["pool"])
    giver.call("giving/give_clue", id=id, year_id=year["id"], new_charm=charm, clue=[charm])
    for player in guessers:
        player.call("guessing/guess", id=id, year_id=year["id"], place=year["target"])


with serving():
    ann, bo, cy = [Player(name, has_account=True) for name in ["Ann", "Bo", "Cy"]]
    assert game["pool"] == ["Bo's boat", "Bo’s boat", "Owl", "Kite", "Tent", "Drum"]
    assert ann.call("bracelets/one", id=id) == game
    assert ann.call("years/current", id=id) == first_year
    finish_year(ann, [bo, cy], "salt")
    bo.call("giving/begin", id=id)
    finish_year(bo, [ann, cy], "hush")
    years = ann.call("years/past", id=id)
    assert [year["new_charm"] for year in years] == ["salt", "hush"]

    ann.call("pools/correct", id=id, thing="Bo’s boat", name="Bo’s boat")
    assert ann.call("bracelets/one", id=id)["pool"] == game["pool"]
    assert ann.call("years/past", id=id) == years
    ann.call("pools/correct", id=id, thing="Bo’s boat", name="Bo’s canoe")
    assert ann.call("bracelets/one", id=id)["pool"] == ["Bo's boat", "Bo’s canoe", "Owl", "Kite", "Tent", "Drum"]
