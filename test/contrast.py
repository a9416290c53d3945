#!/usr/bin/env python3
"""With forced colors, light or dark, all the words can be read and what's chosen can be told.

A page test can't force colors, so this looks at the built site's pixels.
"""
import sys

from shared.browser import open_site

LEAST_CONTRAST = 4.5  # This is what WCAG asks of text.


def faults_in(tab, name):
    """Looks at all the words on a screen, of which this name has to be one."""
    tab.until(f"front().innerText.includes({name!r})")
    tab.until("document.getAnimations().every((it) => it.playState != 'running')")
    picture = tab.call("Page.captureScreenshot")["data"]
    found = tab.run(f"contrasts('{picture}')")
    assert name in dict(found), (name, found)
    for words, contrast in found:
        if contrast < LEAST_CONTRAST:
            yield f"{words!r} has a contrast of {contrast:.1f}"

    for words in tab.run("unmarkedChoices()"):
        yield f"{words!r} is chosen, and looks like its neighbors"


def faults_on_a_tour(tab):
    yield from faults_in(tab, "Stone wall")
    for opener, name in [
        (".chooser", "1. First Fold"),
        ("How to play", "How to play"),
        ("Show a way", "Next"),
    ]:
        tab.click(opener)
        yield from faults_in(tab, name)
        tab.click("Close")

    tab.click(".chooser")
    tab.run("first('.far input').focus()")
    tab.call("Input.insertText", text="117")
    tab.click("Go")
    tab.click("Discard")
    tab.click(".chooser")
    yield from faults_in(tab, "Far Hillside 117")

    tab.click("Close")
    tab.click("[role=tab]:last-child")
    while tab.run("!!first('.hand')"):
        tab.click("Discard")
    yield from faults_in(tab, "Play again")
    tab.click("Play again")
    yield from faults_in(tab, "Take it down")


def main():
    faults = []
    for scheme in ["light", "dark"]:
        with open_site("contrast/reader.js", seconds=150) as tab:
            tab.emulate_media({
                "forced-colors": "active",
                "prefers-color-scheme": scheme,
                "prefers-reduced-motion": "reduce",
            })
            tab.resize(1280, 1200)
            faults += [f"In a {scheme} scheme, {fault}." for fault in faults_on_a_tour(tab)]

    if faults:
        sys.exit("\n".join(faults))


main()
