#!/usr/bin/env python3
"""A pinch zooms the page and leaves the piece alone, and one finger then aims as before.

A page test can't see the zoom, which it also ends when the fingers lift.
"""
import os
import pathlib
import signal
import sys

sys.dont_write_bytecode = True
sys.path.insert(0, str(pathlib.Path(__file__).parent / "motion"))
from browser import find_chromium, open_site


def touch(tab, change, *fingers):
    points = [{"id": number, "x": x, "y": y} for number, x, y in fingers]
    tab.call("Input.dispatchTouchEvent", type=f"touch{change}", touchPoints=points)
    tab.draw()


def on_screen(tab, column, row):
    """Where a place on the map is seen, however the page is zoomed."""
    return tab.run(f"""{{
      const place = new DOMPoint(24 + 72 * {column}, 104 + 72 * {row});
      const {{ x, y }} = place.matrixTransform(document.querySelector("#map").getScreenCTM());
      [x - visualViewport.offsetLeft, y - visualViewport.offsetTop];
    }}""")


def aim(tab, column, row):
    touch(tab, "Start", (1, *on_screen(tab, column, row)))
    touch(tab, "End")
    return held(tab)


def held(tab):
    sections = "[...document.querySelectorAll('.held .section')]"
    return tab.run(f"{sections}.map((it) => it.getAttribute('transform'))")


def open_menu(tab):
    """A phone sends this for a finger that lingers, and Windows for a tap with two."""
    event = "new PointerEvent('contextmenu', { pointerType: 'touch', bubbles: true })"
    tab.run(f"document.querySelector('#map').dispatchEvent({event})")
    tab.draw()


def main():
    chromium = find_chromium()
    if not chromium:
        return pathlib.Path(os.environ["SKIP_FILE"]).write_text("There's no Chromium.")

    signal.signal(signal.SIGALRM, lambda *_: sys.exit("The page stopped answering."))
    signal.alarm(120)
    with open_site(chromium, os.environ["SITE"]) as tab:
        tab.call("Emulation.setTouchEmulationEnabled", enabled=True, maxTouchPoints=5)
        tab.resize(390, 800, mobile=True)
        tab.until("document.querySelector('#map')")
        lower_down, upper_left = aim(tab, 6, 4.5), aim(tab, 2, 1.5)
        assert len(upper_left) == 3 and upper_left != lower_down

        x, y = on_screen(tab, 5.5, 4)
        touch(tab, "Start", (1, x - 25, y))
        open_menu(tab)
        touch(tab, "Start", (1, x - 25, y), (2, x + 25, y))
        open_menu(tab)
        for reach in range(25, 80, 5):
            touch(tab, "Move", (1, x - reach, y), (2, x + reach, y))
            assert held(tab) == upper_left
        touch(tab, "End", (1, x - 75, y))
        touch(tab, "End")
        open_menu(tab)
        assert tab.run("visualViewport.scale") > 1.2
        assert held(tab) == upper_left and tab.run("localStorage.getItem('walls-with-small-doors')") is None

        assert aim(tab, 6, 4.5) == lower_down
        open_menu(tab)
        assert held(tab) != lower_down


main()
