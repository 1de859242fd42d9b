# Reviews

## 2027-01-09, at 55b9033

One small bug was found. No pipe, star or tune was lost in ordinary play, and no proved rule failed.

### What was tried

All of it was on the released build in Chromium, at 1280 by 800 and 390 by 800.

- About 3,100 random steps of welding, cutting, hints, Undo, heaps, tunes, reloads and links, each compared with a separate model of the pieces, the tuning, Undo and the saved pipes.
- Links that were cut, lowercased, badly encoded or given a word twice. Titles with flags, markup, control characters, right-to-left text and 3,000 accents, through a save, a reload and a link.
- Editing and deleting a tune that another tab has open, Back to a page that's out of date, a killed browser, double clicks, the keyboard alone, and a verdict on top of How to play.
- The edges: heap no. 999999, 40 other heaps, a draft of 3,000 steps (1.6 s to start whistling), hints for the lowest and highest nine notes, and the pitches in an own tune's WAV file.

### Bugs

**1. A friend's truck stops in mid-tune when you work on a different tune in another tab.** It's minor, since nothing is lost.

- Input: in a fresh browser, open `/` in one tab and `/?truck=joy.1.bare.bare.bare.bare.bare` in a second. Press "Start the truck" in the second. While it plays Ode to Joy, weld OCTAVE in the first, in Hot Cross Buns.
- Right answer: it plays to the end, since nothing about that truck has changed. TICKET.md says that a friend's "Hear the tune" and "Start the truck" work as they do in one's own yard, and there Ode to Joy does play on through a weld in another tab's Hot Cross Buns.
- What it did: it stopped at once, with no message, and the button went back to "Start the truck". New heap and Undo in the first tab stop it too. The same happens to the birds on a friend's page, and to the birds whistling a draft in "Write a tune" that was opened from Hot Cross Buns.

### For the owner to decide

Each of these was seen, and none breaks a stated rule.

- **A link that's cut inside its last word can pass as true,** as README.md says. `buns.1.OCTAVE.TWICE.MIDDLE` cut to `…MID` shows the friend a sour truck with one star, and no warning, where the sender had three.
- **A link that's cut inside its heap's number offers the wrong heap.** `buns.12.bare.bare.bare` cut to `buns.1` is called damaged, but only its pipes are said to be missing, and "Try the same heap" gives heap no. 1.
- **Of two tabs that edit one tune, the later Save wins without asking.** Open the editor in both, save a longer melody with the same notes in one, and then change just the title in the other. The longer melody is gone.
- **One unreadable tune hides all of a player's own tunes, with no message.** After one of two saved titles was emptied by hand, the menu had only the nine. No way was found to cause this from the page.
- **On a wide screen, the "Copied" notice covers the editor's Save and Cancel** for a few seconds, if the pencil is pressed just after copying.
- **The word list lacks MECHANIC,** which the page itself uses. README.md says that it lacks some real words.

## 2027-01-09, at ff44b32

A second look at the same code, where the first didn't go. Three small bugs were found. None loses a pipe, a star or a tune, and no proved rule failed.

### What was tried

All of it was on the released build in headless Chromium. No real phone or other browser was tried, and nobody listened.

- About 2,100 hints on 359 random heaps of the nine and of own tunes, from random good and sour pipes. Following them always earned three stars, and the slowest took about 50 ms. In 66 of them, a hint for a bare or sour note gave up a good pipe, and a separate search of the everyday words found no way to keep all the good ones either.
- The yard, How to play, the verdict, the editor, its question before deleting and a friend's page, at 16 sizes from 280 by 650 to 2560 by 1440, with phones on their sides.
- Storage that's full or forbidden, a browser with no Web Audio, a tab that's frozen while another saves or in mid-tune, and a browser killed a second after a weld.
- Escape and Ctrl+Z in menus, tooltips and dialogs, typing after the focused button has gone, Enter held down over "Start this tune again?", an input method, and melodies pasted with odd spaces and dashes.
- Recordings of tunes with odd titles, links with tracking parameters, 1,000 own tunes, the longest tune on a processor slowed six times (0.35 s to start), and the everyday words' plurals.

### Bugs

**1. "Save the recording" saves nothing for some titles that Save allows.** It takes an unusual title, and a shorter one gets round it.

- Input: write `G3 A3 B3` with 🇫🇷 30 times as its title, which README.md counts as 30 characters. Follow the hints, start the truck, and press "Save the recording" in the verdict.
- Right answer: a WAV file, since README.md says that a title's characters may be of any kind, and that the verdict lets you save one.
- What it did: no file arrived, and the page said nothing. The same happened with 👍🏽 30 times, 👨‍👩‍👧‍👦 12 times and स्त्री 15 times, while 27 flags or 30 of 家 saved. This was on Linux, and a browser with a window may show an error of its own.

**2. How to play scrolls sideways on a screen narrower than 360.**

- Input: at 320 by 740, tap How to play.
- Right answer: it fits its box. README.md says that a smaller screen may scroll down, "but never sideways".
- What it did: the examples' pitches are cut off at the box's edge, so HORN's reads `71 cm, 2`, and the box scrolls 40 pixels sideways. At 280 it's 80 pixels.

**3. On a narrow screen the verdict's dials show nothing, and their needles can cover the words.** The figures beside them are right.

- Input: at 320 by 800, in Hot Cross Buns, weld COW onto G3, OCTAVE onto A3 and MIDDLE onto B3, and play to the verdict.
- Right answer: COW's needle is at the right, OCTAVE's at the left and MIDDLE's between them, as they are at 390.
- What it did: the dials have no width, so the sharp, flat and true needles are in one column. It's the same at 340, and at 360 a dial is 8 pixels wide. At 280 the needles stand on top of the words.

### For the owner to decide

Each of these was seen, and none loses anything.

- **The lit pieces can be for another note than the green mark.** In a fresh Hot Cross Buns, lay out MIDDLE. The mark moves to B3, where the word is dead on, but N and O light up, since they'd reach the chosen G3. README.md says that pieces which would reach the mark light up.
- **After a crash, the page can open on the wrong tune.** In a fresh browser, tune Ode to Joy and kill the browser a second later. The next visit shows Hot Cross Buns, so the work looks lost. It's all there in the menu, and a reload opens it.
- **A link with no such tune or heap stays in the address.** After `?truck=buns`, you can go on with your own truck, but a reload says again that the link is damaged.
