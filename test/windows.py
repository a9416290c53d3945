#!/usr/bin/env python3
"""With a mouse, any window from 800 by 500 shows the map, its line and the hand together, and the
map stays still whatever the line says.

No short game gives the longest line, so this writes it into the built site, as a page test can't.
"""
import sys

from shared.browser import open_site

# These include both sides of each size at which the layout changes.
WIDTHS = [800, 853, 896, 897, 960, 1024, 1087, 1088, 1200, 1280, 1920]
HEIGHTS = [500, 533, 560, 608, 609, 640, 700, 750, 800, 830, 1080]

# Each is tried bare, and at this move of its way, by which herds have settled.
HILLSIDES = {"first_fold": 5, "vicuna_pass": 9, "dry_season": 16, "whole_mountain": 19}


def longest_line(tab):
    """Every sentence that site/src/advice.stet could say of one piece, before or after settling."""
    count = lambda selector: tab.run(f"all({selector!r}).length")
    names = ["Red", "Blue", "Purple", "Orange"][:count("#map .herd")]
    called_in = names if count("#map .herd.settled") else []
    return " ".join([
        *(f"{name} herd would be called in first." for name in called_in),
        *(f"{name} herd would have too little grass." for name in names),
        "The vicuñas would be parted. The viscachas would be parted. You'd lose 300 points.",
    ])


def faults_in_each_window(tab):
    lines = ["Red herd would settle.", longest_line(tab)]
    for width in WIDTHS:
        for height in HEIGHTS:
            tab.resize(width, height)
            if fault := tab.run(f"faultWith({lines})"):
                yield f"at {width} by {height}, {fault}"


def carry_on(tab, move):
    tab.click("Show a way")
    for _ in range(move):
        tab.click("Next")
    tab.click("Carry on from here")
    tab.until("!first('dialog, .leaving, .arriving')")


def main():
    faults = []
    with open_site("windows/measurer.js", seconds=300) as tab:
        for hillside, move in HILLSIDES.items():
            tab.run(f"chooseHillside('{hillside}')")
            faults += [f"On {hillside} {fault}." for fault in faults_in_each_window(tab)]
            carry_on(tab, move)
            faults += [f"Late on {hillside} {fault}." for fault in faults_in_each_window(tab)]

    if faults:
        sys.exit("\n".join(faults))


main()
