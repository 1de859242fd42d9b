#!/usr/bin/env python3
"""Plays the built page in Chromium, and measures what reaches the loudspeaker.

The page's tests can hear as far as the Speaker port. This covers speaker.stet, which is beyond it.
Every figure here is worked out by hand from README.md and the tune.
"""
import math
import operator
import os
import pathlib
import signal
import sys

sys.dont_write_bytecode = True
from support import chromium

MICROPHONE = (pathlib.Path(__file__).parent / "support/microphone.js").read_text()

# Hot Cross Buns, as each note's first step. A step is 0.24 s, and the engine has 0.7 s before them.
BUNS = list(zip("BAGBAGGGGGAAAABAG", [0, 2, 4, 8, 10, 12, *range(16, 24), 24, 26, 28]))

# G is dead on, A is badly flat, and B is a little sharp.
SOUR_TRUCK = "/?truck=buns.1.OCTAVE.SUITS.MODEL"
WELDED = {"G": 90, "A": 108, "B": 69}
WANTED = {"G": 90, "A": 80, "B": 71}


def pipe_hertz(length):
    return 196 * 90 / length


class Recording:
    def __init__(self, tab):
        heard = tab.evaluate("microphone.finish()")
        self.rate, self.samples = heard["rate"], heard["samples"]

    def between(self, start, end):
        return self.samples[round(start * self.rate) : round(end * self.rate)]

    def peak(self, start, end):
        return max(map(abs, self.between(start, end)))

    def pitch(self, start):
        """Finds the shortest delay at which 0.15 s of sound repeats, and times many such periods."""
        heard = self.between(start, start + 0.15)
        span = len(heard) // 3

        def likeness(delay):
            here, there = heard[:span], heard[delay : delay + span]
            size = math.hypot(*here) * math.hypot(*there)
            return sum(map(operator.mul, here, there)) / size if size else 0

        likenesses = [likeness(delay) for delay in range(self.rate // 100)]
        for period in range(20, len(likenesses) - 1):
            if likenesses[period] >= max(0.7, *likenesses[period - 1 : period + 2]):
                periods = min(2 * span // period - 1, period // 2)
                around = range(periods * (period - 1), periods * (period + 1))
                return self.rate * periods / max(around, key=likeness)
        return None

    def expect_pitch(self, start, hertz, warble_cents=0):
        heard = self.pitch(start)
        assert heard, f"there's no note at {start:.2f} s, where {hertz:.1f} Hz should be"
        cents = 1200 * math.log2(heard / hertz)
        assert abs(cents) < 2 + warble_cents, f"{start:.2f} s has {heard:.1f} Hz, not {hertz:.1f}"
        assert 0.05 < self.peak(start, start + 0.15) < 0.95, f"{start:.2f} s is faint or clipped"


def listen(tab, seconds):
    tab.evaluate(f"microphone.listen({seconds})")


def test_the_truck_plays_each_note_on_the_pipe_that_was_welded(open_tab):
    tab = open_tab(SOUR_TRUCK)
    tab.click("Start the truck")
    listen(tab, 10)
    heard = Recording(tab)
    for note, step in BUNS:
        heard.expect_pitch(0.74 + 0.24 * step, pipe_hertz(WELDED[note]))
    assert heard.peak(9, 10) == 0, "it played on after the end"


def test_the_birds_take_over_and_whistle_the_right_notes_two_octaves_up(open_tab):
    tab = open_tab(SOUR_TRUCK)
    tab.click("Start the truck")
    listen(tab, 1)
    tab.click("Hear the tune")
    listen(tab, 9)
    heard = Recording(tab)
    for note, step in BUNS:
        # A pipe is steady, but a bird warbles around its note.
        heard.expect_pitch(1.74 + 0.24 * step, 4 * pipe_hertz(WANTED[note]), warble_cents=8)


def test_stopping_a_tune_silences_it(open_tab):
    for start, stop in [("Start the truck", "Stop the truck"), ("Hear the tune", "Hush the birds")]:
        tab = open_tab(SOUR_TRUCK)
        tab.click(start)
        listen(tab, 1)
        tab.click(stop)
        listen(tab, 1)
        heard = Recording(tab)
        assert heard.peak(0.9, 1) > 0.05, f"{start} made no sound"
        assert heard.peak(1.01, 2) == 0, f"it played on after {stop}"


def test_a_weld_is_heard_even_after_a_call_has_suspended_the_sound(open_tab):
    tab = open_tab("/")
    for letter in "COW":
        tab.click(f"{letter}, ")
        listen(tab, 1)
    tab.evaluate("microphone.take_a_call()")
    tab.click("Weld onto G3")
    listen(tab, 1)
    heard = Recording(tab)
    assert all(heard.peak(second, second + 0.1) > 0.05 for second in range(3)), "a clank is missing"
    heard.expect_pitch(3.5, pipe_hertz(7 + 19 + 27))


def test_a_tune_that_ended_during_a_call_does_not_come_back(open_tab):
    tab = open_tab(SOUR_TRUCK)
    tab.click("Start the truck")
    listen(tab, 1)
    tab.evaluate("microphone.take_a_call()")

    # This waits for the performance to end on the screen, while the sound's clock stands still.
    tab.click("Start the truck")
    listen(tab, 1)
    tab.click("Stop the truck")
    listen(tab, 1)
    heard = Recording(tab)
    assert heard.peak(2.01, 3) == 0, "the first tune played on"
    heard.expect_pitch(1.74, pipe_hertz(WELDED["B"]))


def main():
    signal.alarm(300)
    failures = 0
    with chromium.serving(os.environ["SITE"]) as site, chromium.running() as browser:
        for name, test in globals().items():
            if not name.startswith("test_"):
                continue
            try:
                test(lambda address: chromium.Tab(browser, site + address, MICROPHONE))
            except AssertionError as problem:
                print(f"{name}: {problem}")
                failures += 1
    return 1 if failures else 0


sys.exit(main())
