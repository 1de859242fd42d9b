#!/usr/bin/env python3
"""Copies links from the built page, with a clipboard that refuses and with one that's slow."""
import os
import signal
import sys

sys.dont_write_bytecode = True
from support import chromium

# An own tune of 64 steps and nine notes, whose title is 30 flags.
STEPS = bytes(step % 9 for step in range(64))
TITLE = "🇳🇴" * 30
LONG_LINK = f"/?truck=own-medium-{STEPS.hex()}-{TITLE.encode().hex()}.999999{'.bare' * 9}"

REFUSING = """
    navigator.clipboard.writeText = () => Promise.reject(new DOMException("", "NotAllowedError"));
    document.execCommand = () => false;"""

SLOW = """
    window.writes = [];
    navigator.clipboard.writeText = text => new Promise(finish => writes.push({ text, finish }));"""


def wait_for(tab, script):
    chromium.wait_until(lambda: tab.evaluate(script), lambda: f"{script} never came true")


def notices(tab):
    texts = chromium.wait_until(lambda: tab.texts(".toast"), lambda: "no notice came")
    return [text.removesuffix("×") for text in texts]


def check_refusal(browser, site):
    """The link is shown instead, in a notice that a phone can read and dismiss."""
    tab = chromium.Tab(browser, site + LONG_LINK, REFUSING)
    tab.call(
        "Emulation.setDeviceMetricsOverride", width=390, height=800, deviceScaleFactor=1, mobile=True
    )
    tab.click("Try the same heap")
    tab.click("Copy a link")
    shown = notices(tab)
    assert shown == [f"This browser wouldn't copy the link, which is {site}{LONG_LINK}"], shown
    wait_for(tab, """[...document.querySelectorAll(".toast, .toast *")].every(it => {
        const box = it.getBoundingClientRect();
        return box.left >= 0 && box.right <= 390 && box.top >= 0 && box.bottom <= 800
            && it.scrollWidth <= 390;
    })""")


def check_slow_copy(browser, site):
    """A second press, after a weld, isn't lost while the first is waiting."""
    tab = chromium.Tab(browser, site, SLOW)
    tab.click("Copy a link")
    tab.weld("COW")
    tab.click("Copy a link")
    written = tab.evaluate("writes.map(write => write.text)")
    assert written == [f"{site}/?truck=buns.1.{first}.bare.bare" for first in ("bare", "COW")], written
    tab.evaluate("writes.forEach(write => write.finish())")
    assert notices(tab) == ["Copied. Whoever opens the link can hear your truck."], notices(tab)


def main():
    signal.alarm(300)
    with chromium.serving(os.environ["SITE"]) as site, chromium.running() as browser:
        check_refusal(browser, site)
        check_slow_copy(browser, site)


main()
