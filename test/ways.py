#!/usr/bin/env python3
"""A far hillside opens within a second, and the moves that "Show a way" draws win three stars.
Carrying on from a way gives the game that making its moves does.

This plays the built site: the six near hillsides, and every fiftieth far one. With --all, which
slow/all_ways.sh passes, it plays all four hundred.
"""
import os
import pathlib
import signal
import sys

HERE = pathlib.Path(__file__).parent
sys.dont_write_bytecode = True
sys.path.insert(0, str(HERE / "motion"))
from browser import find_chromium, open_site

NEAR = ["first_fold", "vicuna_pass", "viscacha_rocks", "fox_country", "dry_season", "whole_mountain"]


def main():
    chromium = find_chromium()
    if not chromium:
        return pathlib.Path(os.environ["SKIP_FILE"]).write_text("There's no Chromium.")

    numbers = range(100, 500) if "--all" in sys.argv else range(149, 500, 50)
    signal.signal(signal.SIGALRM, lambda *_: sys.exit("The page stopped answering."))
    with open_site(chromium, os.environ["SITE"]) as tab:
        tab.run((HERE / "ways" / "follower.js").read_text() + "null")
        for name in NEAR:
            signal.alarm(120)
            tab.run(f"openNear('{name}')")
            assert tab.run("followWay()")[1] == 3, name
            tab.run("carryOnLate()")

        slowest = slowest_carry = 0
        for number in numbers:
            signal.alarm(120)
            slowest = max(slowest, tab.run(f"openFar({number})"))
            assert slowest < 1000, f"{number} took {slowest:.0f} ms to open"
            assert tab.run("followWay()") == [f"Far Hillside {number}", 3], number
            slowest_carry = max(slowest_carry, tab.run("carryOnLate()"))

    print(f"Won {len(numbers)} far hillsides. The slowest opened in {slowest:.0f} ms.")
    print(f"The slowest to carry on took {slowest_carry:.0f} ms.")


main()
