#!/usr/bin/env python3
"""Saves recordings from the built page to a real disk, which limits the length of a file's name."""
import os
import pathlib
import signal
import sys
import tempfile

sys.dont_write_bytecode = True
from support import chromium

ENDING = "on exhaust pipes.wav"

# The last has 217 bytes, which is the most that a name keeps.
WHOLE_TITLES = ["Steps", "家" * 30, "🇫🇷" * 27 + "!"]
LONG_TITLES = ["🇫🇷" * 30, "👨‍👩‍👧‍👦" * 12, "स्त्री" * 15, "e" + "\u0301" * 300]


def play_to_verdict(tab, title):
    tab.draft_tune(title)
    tab.click("Save")
    for word in ["LOCKET", "RECIPE", "WIRE"]:
        tab.weld(word)
    tab.click("Start the truck")


def save_recording(tab, folder):
    """Gives the one file that arrives."""
    before = set(folder.glob("*.wav"))

    def arrived():
        files = set(folder.glob("*.wav")) - before
        return set() if any(folder.glob("*.crdownload")) else files

    tab.click("Save the recording")
    [file] = chromium.wait_until(arrived, lambda: "no file arrived")
    return file


def main():
    signal.alarm(300)
    with (
        chromium.serving(os.environ["SITE"]) as site,
        chromium.running() as browser,
        tempfile.TemporaryDirectory() as downloads,
    ):
        browser.call("Browser.setDownloadBehavior", behavior="allow", downloadPath=downloads)
        tab = chromium.Tab(browser, site, is_private=False)
        sounds = set()
        for title in WHOLE_TITLES + LONG_TITLES:
            print(title)
            play_to_verdict(tab, title)
            file = save_recording(tab, pathlib.Path(downloads))
            assert file.name.endswith(ENDING), file.name
            if title in WHOLE_TITLES:
                assert file.name == f"{title} {ENDING}", file.name
            sounds.add(file.read_bytes())
            assert len(sounds) == 1, "its sound isn't the same as the first title's"
            tab.click("Back to the yard")
            shown = tab.evaluate("document.querySelector('.current').textContent")
            assert shown.partition(". ")[2] == title, shown


main()
