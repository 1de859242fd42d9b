#!/usr/bin/env python3
"""Has two tabs of the built page save a tune at the same instant, and checks that both are kept."""
import os
import signal
import sys
import time

sys.dont_write_bytecode = True
from support import chromium

ROUNDS = 5


def save_at(tab, moment):
    """The last of the wait is a busy one, since a timer can be late."""
    tab.evaluate(f"""setTimeout(() => {{
        while (Date.now() < {moment * 1000});
        document.querySelector("form .primary").click();
    }})""")


def own_titles(tab):
    tab.click("Tune")
    titles = tab.texts(".tune .title")
    tab.click("Tune")
    return [title.partition(". ")[2] for title in titles[9:]]


def both_have(tabs, titles):
    first, second = map(own_titles, tabs)
    return first == second and sorted(first) == titles


def main():
    signal.alarm(300)
    with chromium.serving(os.environ["SITE"]) as site, chromium.running() as browser:
        tabs = [chromium.Tab(browser, site, is_private=False) for _ in range(2)]
        saved = []
        for _ in range(ROUNDS):
            for tab in tabs:
                saved.append(f"Tune {len(saved)}")
                tab.draft_tune(saved[-1])
            moment = time.time() + 0.3
            for tab in tabs:
                save_at(tab, moment)

            # The tabs hear of each other's saves a moment later.
            chromium.wait_until(
                lambda: both_have(tabs, saved),
                lambda: f"of {saved}, they have {[own_titles(tab) for tab in tabs]}",
            )


main()
