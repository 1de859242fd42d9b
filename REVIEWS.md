# Reviews

## 2027-01-09, at 55b9033

One small bug was found. No pipe, star or tune was lost in ordinary play, and no proved rule failed.

### What was tried

All of it was on the released build in Chromium, at 1280 by 800 and 390 by 800.

- About 3,100 random steps of welding, cutting, hints, Undo, heaps, tunes, reloads and links, each compared with a separate model of the pieces, the tuning, Undo and the saved pipes.
- Links that were cut, lowercased, badly encoded or given a word twice. Titles with flags, markup, control characters, right-to-left text and 3,000 accents, through a save, a reload and a link.
- Editing and deleting a tune that another tab has open, Back to a page that's out of date, a killed browser, double clicks, the keyboard alone, and a verdict on top of How to play.
- The edges: heap no. 999999, 40 other heaps, a draft of 3,000 steps (1.6 s to start whistling), hints for the lowest and highest nine notes, and the pitches in an own tune's WAV file.

### Bugs

**1. A friend's truck stops in mid-tune when you work on a different tune in another tab.** It's minor, since nothing is lost.

- Input: in a fresh browser, open `/` in one tab and `/?truck=joy.1.bare.bare.bare.bare.bare` in a second. Press "Start the truck" in the second. While it plays Ode to Joy, weld OCTAVE in the first, in Hot Cross Buns.
- Right answer: it plays to the end, since nothing about that truck has changed. TICKET.md says that a friend's "Hear the tune" and "Start the truck" work as they do in one's own yard, and there Ode to Joy does play on through a weld in another tab's Hot Cross Buns.
- What it did: it stopped at once, with no message, and the button went back to "Start the truck". New heap and Undo in the first tab stop it too. The same happens to the birds on a friend's page, and to the birds whistling a draft in "Write a tune" that was opened from Hot Cross Buns.

### For the owner to decide

Each of these was seen, and none breaks a stated rule.

- **A link that's cut inside its last word can pass as true,** as README.md says. `buns.1.OCTAVE.TWICE.MIDDLE` cut to `…MID` shows the friend a sour truck with one star, and no warning, where the sender had three.
- **A link that's cut inside its heap's number offers the wrong heap.** `buns.12.bare.bare.bare` cut to `buns.1` is called damaged, but only its pipes are said to be missing, and "Try the same heap" gives heap no. 1.
- **Of two tabs that edit one tune, the later Save wins without asking.** Open the editor in both, save a longer melody with the same notes in one, and then change just the title in the other. The longer melody is gone.
- **One unreadable tune hides all of a player's own tunes, with no message.** After one of two saved titles was emptied by hand, the menu had only the nine. No way was found to cause this from the page.
- **On a wide screen, the "Copied" notice covers the editor's Save and Cancel** for a few seconds, if the pencil is pressed just after copying.
- **The word list lacks MECHANIC,** which the page itself uses. README.md says that it lacks some real words.
