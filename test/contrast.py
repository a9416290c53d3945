#!/usr/bin/env python3
"""With forced colors, light or dark, all the words can be read and what's chosen can be told.

A page test can't force colors, so this looks at the built site's pixels.
"""
import os
import pathlib
import signal
import sys

HERE = pathlib.Path(__file__).parent
sys.dont_write_bytecode = True
sys.path.insert(0, str(HERE / "motion"))
from browser import find_chromium, open_site

LEAST_CONTRAST = 4.5  # This is what WCAG asks of text.


def faults_in(tab, name):
    """Looks at all the words on a screen, of which this name has to be one."""
    tab.until(f"front().innerText.includes({name!r})")
    tab.until("document.getAnimations().every((it) => it.playState != 'running')")
    picture = tab.call("Page.captureScreenshot")["data"]
    found = tab.run(f"contrasts('{picture}')")
    assert name in dict(found), (name, found)
    for words, contrast in found:
        if contrast < LEAST_CONTRAST:
            yield f"{words!r} has a contrast of {contrast:.1f}"

    for words in tab.run("unmarkedChoices()"):
        yield f"{words!r} is chosen, and looks like its neighbors"


def faults_on_a_tour(tab):
    yield from faults_in(tab, "Stone wall")
    for opener, name in [
        (".chooser", "1. First Fold"),
        (".masthead button:last-child", "How to play"),
        (".offer button", "Next"),
    ]:
        tab.click(opener)
        yield from faults_in(tab, name)
        tab.click("dialog header button")

    tab.click(".chooser")
    tab.run("document.querySelector('.far input').focus()")
    tab.call("Input.insertText", text="117")
    tab.click(".far .primary")
    tab.click(".tools button:last-child")
    tab.click(".chooser")
    yield from faults_in(tab, "Far Hillside 117")

    tab.click("dialog header button")
    tab.click("[role=tab]:last-child")
    while tab.run("!!document.querySelector('.hand')"):
        tab.click(".tools button:last-child")
    yield from faults_in(tab, "Play again")
    tab.click(".again button")
    yield from faults_in(tab, "Take it down")


def main():
    chromium = find_chromium()
    if not chromium:
        return pathlib.Path(os.environ["SKIP_FILE"]).write_text("There's no Chromium.")

    signal.signal(signal.SIGALRM, lambda *_: sys.exit("The page stopped answering."))
    signal.alarm(300)
    faults = []
    for scheme in ["light", "dark"]:
        with open_site(chromium, os.environ["SITE"]) as tab:
            media = {
                "forced-colors": "active",
                "prefers-color-scheme": scheme,
                "prefers-reduced-motion": "reduce",
            }
            features = [{"name": name, "value": value} for name, value in media.items()]
            tab.call("Emulation.setEmulatedMedia", features=features)
            tab.resize(1280, 1200)
            tab.run((HERE / "contrast" / "reader.js").read_text() + "null")
            tab.until("document.querySelector('#map')")
            faults += [f"In a {scheme} scheme, {fault}." for fault in faults_on_a_tour(tab)]

    if faults:
        sys.exit("\n".join(faults))


main()
