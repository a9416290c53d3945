#!/usr/bin/env python3
"""A pinch zooms the page and leaves the piece alone, and one finger then aims as before.

A page test can't see the zoom, which it also ends when the fingers lift.
"""
from shared.browser import open_site


def touch(tab, change, *fingers):
    points = [{"id": number, "x": x, "y": y} for number, x, y in fingers]
    tab.call("Input.dispatchTouchEvent", type=f"touch{change}", touchPoints=points)
    tab.draw()


def on_screen(tab, column, row):
    """Where a place on the map is seen, however the page is zoomed."""
    return tab.run(f"""{{
      const place = new DOMPoint(24 + 72 * {column}, 104 + 72 * {row});
      const {{ x, y }} = place.matrixTransform(first("#map").getScreenCTM());
      [x - visualViewport.offsetLeft, y - visualViewport.offsetTop];
    }}""")


def aim(tab, column, row):
    touch(tab, "Start", (1, *on_screen(tab, column, row)))
    touch(tab, "End")
    return held(tab)


def held(tab):
    return tab.run("all('.held .section').map((it) => it.getAttribute('transform'))")


def open_menu(tab):
    """A phone sends this for a finger that lingers, and Windows for a tap with two."""
    event = "new PointerEvent('contextmenu', { pointerType: 'touch', bubbles: true })"
    tab.run(f"first('#map').dispatchEvent({event})")
    tab.draw()


def main():
    with open_site(seconds=120) as tab:
        tab.call("Emulation.setTouchEmulationEnabled", enabled=True, maxTouchPoints=5)
        tab.resize(390, 800, mobile=True)
        lower_down, upper_left = aim(tab, 6, 4.5), aim(tab, 2, 1.5)
        assert len(upper_left) == 3 and upper_left != lower_down

        x, y = on_screen(tab, 5.5, 4)
        touch(tab, "Start", (1, x - 25, y))
        open_menu(tab)
        touch(tab, "Start", (1, x - 25, y), (2, x + 25, y))
        open_menu(tab)
        for reach in range(25, 80, 5):
            touch(tab, "Move", (1, x - reach, y), (2, x + reach, y))
            assert held(tab) == upper_left
        touch(tab, "End", (1, x - 75, y))
        touch(tab, "End")
        open_menu(tab)
        assert tab.run("visualViewport.scale") > 1.2
        assert held(tab) == upper_left and tab.run("localStorage.getItem(saveKey)") is None

        assert aim(tab, 6, 4.5) == lower_down
        open_menu(tab)
        assert held(tab) != lower_down


main()
