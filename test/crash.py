#!/usr/bin/env python3
"""Kills Chromium just after a weld, and checks that the built page still has the pipes."""
import os
import signal
import sys
import tempfile
import time

sys.dont_write_bytecode = True
from support import chromium

WORDS = ["OCTAVE", "TWICE", "MIDDLE"]


def pipes(tab):
    return tab.texts(".stand .word")


def main():
    signal.alarm(300)
    with (
        chromium.serving(os.environ["SITE"]) as site,
        tempfile.TemporaryDirectory(ignore_cleanup_errors=True) as profile,
    ):
        with chromium.running(profile) as browser:
            tab = chromium.Tab(browser, site, is_private=False)
            for word in WORDS:
                tab.weld(word)

                # This is ample for a save that goes straight to disk, even on a slow machine.
                time.sleep(4)
            browser.process.kill()

        with chromium.running(profile) as browser:
            tab = chromium.Tab(browser, site, is_private=False)
            chromium.wait_until(
                lambda: pipes(tab) == WORDS, lambda: f"the pipes came back as {pipes(tab)}"
            )


main()
