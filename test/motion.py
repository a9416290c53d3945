#!/usr/bin/env python3
"""No alpaca is ever seen crossing a crag, or any barrier but a gate.

A page test skips to the end of each animation, so this watches the built site's frames instead.
"""
import pathlib
import random
import re
import sys

from shared.browser import open_site

NEAR_SOURCE = pathlib.Path(__file__).parent.parent / "site/src/rules/near.stet"

# What each near hillside's plan scores, which shows that it was played right.
TOTALS = {
    "first_fold": 114,
    "vicuna_pass": 149,
    "viscacha_rocks": 240,
    "fox_country": 220,
    "dry_season": 241,
    "whole_mountain": 314,
}


def plan_of(hillside):
    """The words of its row in near.stet's table of three-star plans."""
    table = NEAR_SOURCE.read_text(encoding="utf-8").split("table plan(")[1]
    return re.search(rf':{hillside} +=> "(.*)"', table)[1].split()


def moves_of(hillside):
    """Each word of the plan, with the place in the hand that its piece has by then."""
    words = plan_of(hillside)
    hand, pile = [0, 1, 2], list(range(3, len(words)))
    for piece, word in enumerate(words):
        slot = hand.index(piece)
        yield slot, word
        hand[slot:slot + 1], pile = pile[:1], pile[1:]


class Player:
    def __init__(self, tab):
        self.tab, self.faults, self.doing = tab, [], ""

    def act(self, code):
        for obstacle in self.tab.run(f"{code}.then(rest)"):
            self.faults.append(f"{self.doing}: an alpaca crossed {obstacle} after {code[:40]}")

    def use(self, slot, word):
        self.act(f"use({slot}, '{word}')")

    def click(self, target):
        self.act(f"click('{target}')")

    def open_afresh(self, hillside):
        self.act(f"chooseHillside('{hillside}')")
        if not self.tab.run("button('Start over').disabled"):
            self.click("Start over")
            self.click("Take it down")

    def total(self):
        return self.tab.run("parseInt(textOf('.total'))")

    def hand_size(self):
        return self.tab.run("all('.slot').length")

    def save(self):
        return self.tab.run("localStorage.getItem(saveKey)")

    def squares_grazed(self):
        return [tuple(square) for square in self.tab.run("squaresGrazed()")]


def the_watcher_knows_a_crag(player):
    player.open_afresh("first_fold")
    crossed = player.tab.run("obstacleBetween([0.2, 2.5], [2.5, 0.2], obstacles())")
    assert crossed == "the crag at (0.5, 1.5)"


def a_wall_shuts_two_alpacas_in(player):
    player.open_afresh("first_fold")
    for move in list(moves_of("first_fold"))[:4]:
        player.use(*move)
    assert player.total() == 114 and {(4, 2), (5, 2)} <= set(player.squares_grazed())

    player.use(0, "4,3,0")
    assert player.total() == 67 and player.squares_grazed() == [(4, 3)] * 5


def a_ditch_trims_a_pasture(player):
    player.open_afresh("first_fold")
    for move in [(2, "6,2,1"), (0, "4,4,2"), (0, "4,2,0"), (1, "3,3,0"), (0, "4,2,3")]:
        player.use(*move)
    assert player.total() == 102 and (5, 2) in player.squares_grazed()

    player.use(0, "5,2,2")
    assert player.total() == 104
    assert player.squares_grazed() == [(4, 2), (4, 3), (4, 3), (5, 3), (5, 4)]


def fox_country_is_played_and_undone(player):
    player.open_afresh("fox_country")
    for move in moves_of("fox_country"):
        player.use(*move)
    assert player.total() == 220

    for _ in moves_of("fox_country"):
        player.click("Undo")
    assert player.squares_grazed() == [(1, 2)] * 6 + [(7, 3)] * 7


def fox_country_is_carried_on(player):
    """Many walls go up at once, and then come down, round herds that have to move."""
    player.open_afresh("fox_country")
    for count, asks in [(11, False), (3, True)]:
        player.click("Show a way")
        for _ in range(count):
            player.click("Next")
        player.click("Carry on from here")
        if asks:
            player.click("Take it down")
        assert player.tab.run("all('.slot, .pile li').length") == 12 - count


def every_hillside_is_played_with_slips(player):
    """Random pieces are laid among the grazing herds and undone, on the way to three stars."""
    chance = random.Random(1)
    player.tab.call("Animation.setPlaybackRate", playbackRate=8)
    saves = []
    for hillside, total in TOTALS.items():
        player.open_afresh(hillside)
        for move in moves_of(hillside):
            if player.tab.run("all('#map .settled').length"):
                x, y = chance.choice(player.squares_grazed())
                before = player.save()
                player.use(chance.randrange(player.hand_size()), f"{x},{y},{chance.randrange(4)}")
                if player.save() == before:
                    player.click("Discard")  # It was refused, and is still held as it was turned.
                saves.append((player.save(), player.total()))
                player.click("Undo")
            player.use(*move)

        assert player.total() == total
        saves.append((player.save(), player.total()))
        player.open_afresh(hillside)

    # Another tab can take this one from any game to any other, on the same hillside or not.
    for save, total in saves + chance.sample(saves, 10):
        player.act(f"hearOf({save!r})")
        assert player.total() == total


def main():
    with open_site("motion/watcher.js", seconds=600) as tab:
        tab.emulate_media({"prefers-reduced-motion": "no-preference"})
        player = Player(tab)
        for case in [
            the_watcher_knows_a_crag,
            a_wall_shuts_two_alpacas_in,
            a_ditch_trims_a_pasture,
            fox_country_is_played_and_undone,
            fox_country_is_carried_on,
            every_hillside_is_played_with_slips,
        ]:
            player.doing = case.__name__.replace("_", " ")
            case(player)

    if player.faults:
        sys.exit("\n".join(player.faults))


main()
