#!/usr/bin/env python3
"""Starts the built server on data that was saved by the last build without corrections.
Ann hosts Bo and Cy, with 20 things and an anniversary every 3 years. Year 1's target was
"Lighthuose", and year 2's was "Owl". shown.json has what that build sent Ann."""
from built_server import Player, serving, unpack_old_data

game, years = unpack_old_data("before_corrections.zip")
id = game["id"]


def with_targets_now(*names):
    return [{**year, "target_now": name} for year, name in zip(years, names)]


with serving():
    ann = Player("Ann", has_account=True)
    assert ann.call("bracelets/one", id=id) == game
    assert ann.call("years/past", id=id) == with_targets_now("Lighthuose", "Owl")
    ann.call("pools/correct", id=id, thing="Lighthuose", name="Lighthous")
    ann.call("pools/correct", id=id, thing="Lighthous", name="Lighthouse")

with serving():
    ann.call("giving/begin", id=id)
    third = ann.call("years/current", id=id)
    assert third["is_anniversary"] and {"Lighthouse", "Owl"} <= set(third["candidates"])
    assert ann.call("years/past", id=id) == with_targets_now("Lighthouse", "Owl")
