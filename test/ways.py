#!/usr/bin/env python3
"""A far hillside opens within a second, and the moves that "Show a way" draws win three stars.
Carrying on from a way gives the game that making its moves does.

This plays the built site: the six near hillsides, and every fiftieth far one. With --all, which
slow/all_ways.sh passes, it plays all four hundred.
"""
import sys

from shared.browser import give_up_after, open_site

NEAR = ["first_fold", "vicuna_pass", "viscacha_rocks", "fox_country", "dry_season", "whole_mountain"]


def main():
    numbers = range(100, 500) if "--all" in sys.argv else range(149, 500, 50)
    with open_site("ways/follower.js", seconds=120) as tab:
        for name in NEAR:
            give_up_after(120)
            tab.run(f"chooseHillside('{name}')")
            assert tab.run("followWay()")[1] == 3, name
            tab.run("carryOnLate()")

        slowest = slowest_carry = 0
        for number in numbers:
            give_up_after(120)
            slowest = max(slowest, tab.run(f"openFar({number})"))
            assert slowest < 1000, f"{number} took {slowest:.0f} ms to open"
            assert tab.run("followWay()") == [f"Far Hillside {number}", 3], number
            slowest_carry = max(slowest_carry, tab.run("carryOnLate()"))

    print(f"Won {len(numbers)} far hillsides. The slowest opened in {slowest:.0f} ms.")
    print(f"The slowest to carry on took {slowest_carry:.0f} ms.")


main()
