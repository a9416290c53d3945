#!/usr/bin/env python3
"""With forced colors, light or dark, the words can be read and what's chosen can be told.

A page test can't force colors, so this looks at the built site's pixels.
"""
import os
import pathlib
import signal
import sys

HERE = pathlib.Path(__file__).parent
sys.dont_write_bytecode = True
sys.path.insert(0, str(HERE / "motion"))
from browser import find_chromium, open_site

LEAST_CONTRAST = 4.5  # This is what WCAG asks of text.


def faults_in(tab, name):
    picture = tab.call("Page.captureScreenshot")["data"]
    contrast = dict(tab.run(f"contrasts('{picture}', '[aria-pressed=true]')"))[name]
    return [f"{name!r} has a contrast of {contrast:.1f}"] if contrast < LEAST_CONTRAST else []


def faults_on_a_tour(tab):
    yield from faults_in(tab, "Stone wall")
    tab.click(".chooser")
    yield from faults_in(tab, "1. First Fold")

    tab.run("document.querySelector('.far input').focus()")
    tab.call("Input.insertText", text="117")
    tab.click(".far .primary")
    tab.click(".tools button:last-child")
    tab.click(".chooser")
    yield from faults_in(tab, "Far Hillside 117")


def main():
    chromium = find_chromium()
    if not chromium:
        return pathlib.Path(os.environ["SKIP_FILE"]).write_text("There's no Chromium.")

    signal.signal(signal.SIGALRM, lambda *_: sys.exit("The page stopped answering."))
    signal.alarm(300)
    faults = []
    for scheme in ["light", "dark"]:
        with open_site(chromium, os.environ["SITE"]) as tab:
            media = {
                "forced-colors": "active",
                "prefers-color-scheme": scheme,
                "prefers-reduced-motion": "reduce",
            }
            features = [{"name": name, "value": value} for name, value in media.items()]
            tab.call("Emulation.setEmulatedMedia", features=features)
            tab.resize(1280, 1200)
            tab.run((HERE / "contrast" / "reader.js").read_text() + "null")
            tab.until("document.querySelector('#map')")
            faults += [f"In a {scheme} scheme, {fault}." for fault in faults_on_a_tour(tab)]

    if faults:
        sys.exit("\n".join(faults))


main()
