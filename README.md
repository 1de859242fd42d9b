# The Exhaust Pipe Organ

The Exhaust Pipe Organ is a word game that you can hear, and it runs in a web page. You help a mechanic to build an organ on a truck, from a heap of lettered exhaust pieces. When you spell a word, its pieces weld into one pipe, and longer pipes sound lower. The aim is to weld a pipe of the right length for each note of a tune. The truck then plays just what you built, sour notes included.

## Running it

The game is written in Stet, whose pages are experimental, and it has only been tried in Chromium. With `stet` on your PATH, run this in the project's folder:

    stet run --watch

Then play the first tune:

1. Open http://127.0.0.1:8080. A first visit shows Hot Cross Buns, which needs pipes of 90, 80 and 71 cm for the notes G3, A3 and B3.
2. Type `OCTAVE` and press Enter. Its pieces add up to 90 cm, so G3's card says "dead on".
3. Type `TWICE` and press Enter, and then do the same with `MIDDLE`. The mechanic says "Every pipe is dead on. Start the truck!"
4. Press "Start the truck". It plays for about nine seconds, and then the verdict gives you three stars and says "Fit for a cathedral".

To publish the game, run `stet release`, which writes the site to site/dist.

## What's proved, and what's only tested

The proofs hold for every tune and heap, and they're about what the game works out. The limits that they mention are under [The rules](#the-rules). That the page then draws it, words it, sounds it and stores it, at the right moment and for the tune on the screen, is only tested.

| Proved | Only tested | File |
|-|-|-|
| Each letter has its length, from 5 to 30 cm, and a pipe's length is their sum. Anagrams have the same pitch, and of any two pipes the longer is the lower. | The pitches themselves, and that each note has the right length. | pitch, organ |
| No piece is in two pipes, and none is lost: the loose pieces, the bench and the pipes always add up to the heap. That holds even for a save or a link that was edited by hand. | | organ |
| Every pipe is a word from the list, and any listed word on the bench can be welded. Every listed word is two to nine letters, so it fits on the bench. | Reading the list from its files. | organ, words |
| Every heap, in your own tunes too, can earn three stars: it has the pieces for a listed word of exactly the right length for each note, all at once. Dealing a heap can't crash or hang. | That a later version deals the same pieces. | puzzle, organ |
| A pipe is in tune just when it's within its tune's 3% or 2%, and the ± on its card and the stars agree. | | tunes, classics, pitch, organ |
| The truck's score has the melody's notes, each at the length of the pipe that you built for it. Each starts on its step, lasts as long as it's held and at least 150 ms, and never overlaps the next or is cut off. The birds' score is the same, at the right lengths. | That each of the nine tunes gets its own melody and tempo. The score of a draft. | classics, melody, score |
| The truck and the birds never play anything but their score. | That they play at all. | show |
| A saved organ comes back with its tune, heap and pipes, though not the pieces on the bench. Saving it doesn't change another tune's work. In the nine tunes, it also keeps your best stars and your pipes in other heaps. | That your own tunes keep their best stars and other heaps too. The way back through Other heaps. | job, garage, folder |
| A link, finished or not, opens with the same tune and heap, and each pipe on its own note. For your own tune that includes its title, speed and melody. Nothing else, such as the bench, goes into it. No link can crash or hang the code that reads it. | Getting the link out of the browser's address. | links |
| A link that's just as it was copied is never called damaged. In any link, a note gets the very word that's written for it, or no pipe. The notes with no pipe are listed from low to high, and the link is damaged unless it marks them all as bare. | That a link with no such tune or heap is called damaged, and that opening a link leaves your save alone. | links, organ |
| A link that's cut short never opens as another tune, and it's called damaged if the cut leaves a note without its pipe. | That it's called damaged wherever it's cut, unless its last pipe is still a word. | links |
| Whatever is copied ends with the organ's link. Copying saves nothing, and starts or stops no sound. | That it's copied at all, and the site's address in front of it. That the bench, the chosen note, a hint and Undo carry on. | sharing |
| A recording's name has at most 238 bytes, ends `on exhaust pipes.wav`, and has the whole title if that's within its limit. | That a longer title keeps as many whole characters as fit, and that the file then arrives. | recording |
| Your own tune keeps to the limits on a title and a melody, and has no dash without a note to hold, even if it came from a link or a save. Each word that you type is one step, and the truck's score has just those notes, at your speed. | That Save takes every tune within those limits. Which note a word or a key names, and how a title's characters are counted. | composition, score |
| Two of your own tunes with the same set of notes have the same heaps. An edit keeps all pipes and stars if it keeps that set, and leaves none if it doesn't. | | puzzle, folder |
| Saving an edit is refused, and changes nothing, just when it would replace a title, speed or melody other than the one that was opened or agreed to, or would lose pipes or stars without a yes. It isn't refused for a saved tune that's the same as the draft. | That the page remembers the tune that you opened, asks the right question, and passes on your answer. | folder |
| Adding, editing, deleting or welding in one of your own tunes, or taking one from a link, leaves your others as they were. Opening one leaves your work on the nine alone. A tune that you write goes last, a link uses your oldest match if there is one, and welding never brings back a deleted tune. | | folder, garage |

Unless a row says that something can't crash or hang, that isn't proved: the rule holds whenever the code finishes. The proofs also assume that memory doesn't run out, and that the functions used to state the rules finish. The rows for show and sharing use Stet's proofs about a page's actions, which are experimental.

Two things hold because the code checks its own answer.

- A hint's word is listed, in tune and made of the heap's pieces. The search for it isn't proved: its plan for a whole organ is checked on every call, and the heap's own answer is used if that fails.
- The build checks the letters of every listed word, that every note has an everyday word, and its reading of each melody. The proofs rest on those checks, and a release stops if one fails.

Everything else is only tested.

- **The sound.** Tests measure the pitch of every length of word, and of the saved recording, to within two cents. Timing is measured for Hot Cross Buns alone. Each melody is compared with a second copy in sol-fa, but neither was checked against a printed score. No test or person has judged how pleasant it sounds.
- **Hints and Undo.** On random heaps, following the hints tunes an organ with at most one word for each note. In random runs of steps, the page after each Undo is compared with the page before that step.
- **Saves.** Two `tested claim`s in game.stet check, after each step of every page test, that the pipes and the heap have been saved. Tests open an old save and an old link for each tune and for an own one. They pin the words that heaps are dealt from, about 200 heaps of each tune, and some of own tunes.
- **Two tabs.** Tests try random runs of work on own tunes, each kind of draft against each kind of save in another tab, and each kind of music against ten kinds of work there.
- **The screen.** Tests read back the figures, the drawings' scale and the keys. They play a crowded heap of each tune at 390 by 800 with a touch screen, and measure every page, menu, dialog and dial at 34 widths from 280 to 1280. No real phone has been tried.

## Running the tests

The tests need Chromium, and the scripts in test/ also need Python 3.10 or later. As root, set `STET_NO_BROWSER_SANDBOX=1` first.

    stet prove                      # proves the claims, in about a minute
    stet test                       # runs the tests, in several minutes
    stet test site/src/undo.tests   # runs one file of them
    stet test --thorough --scripts  # runs them all in full, and the scripts too

To run one script alone, build the site and tell the script where it is:

    stet build
    SITE=site/tmp/site test/crash.py

A script exits with 0 if it passes. Each plays the built page in Chromium.

| Script | What it checks |
|-|-|
| clipboard.py | A browser that won't copy shows the link instead, and a second press isn't lost while the first is waiting. It has a stand-in for the clipboard. |
| crash.py | The pipes are still there if Chromium is killed a few seconds after a weld. |
| loudspeaker.py | Web Audio's output has each note of Hot Cross Buns, a weld, and silence after a stop, even if a phone call has interrupted the tune. |
| recording.py | A recording reaches the disk, whatever its title. |
| two_tabs.py | Two tabs that each save a new tune at the same instant keep both. |

## The rules

### Pipes and stars

- Each letter is a piece, from A at 5 cm to Z at 30 cm. Type a listed word or tap its pieces, and press Enter to weld it. All of a tune's pipes come from one heap.
- Aim for the green mark on the ruler. Pieces that would reach the chosen note light up, even when the mark has moved to another note that the word suits.
- One star is for a pipe on every note, two for all of them in tune, and three for all of them right to the centimeter. "In tune" is within 3% of the note's length in the first two tunes, and 2% in every other, including your own.
- There are nine tunes, of three to nine pipes. Beethoven's Fifth is an arrangement for five pipes, which follows the score for its first eight notes.
- Each tune has as many heaps as you like. Pipes that you leave behind in one are kept under Other heaps.
- The mechanic gives hints, a letter at a time, and they cost nothing.

### What's kept, and Undo

- Your pipes, stars and own tunes are kept in the browser. An unfinished word isn't, and nor is a draft of a tune.
- Undo takes back a weld, a cut or a change of heap, for up to 100 steps. The pipes, the bench and the chosen note are then as they were just before that step, unless another tab has since changed that heap.
- The bench is emptied and Undo's history ends at a reload, a change of tune, saving or deleting one, or another tab's work on the same tune. A change of heap empties the bench too.

### The music and the verdict

- The birds on the wires are the score. They'll whistle the tune for you, and they keel over at a sour pipe.
- When a whole organ has played, there's a verdict, unless you used the bench meanwhile. It lets you save a WAV file or copy a link. In your own tunes, it offers no next tune.
- The WAV file is named after the tune, as in `Steps on exhaust pipes.wav`. A disk limits a name's length, so it has at most the title's first 217 bytes in UTF-8, cut between whole characters and to nothing if need be. That holds 30 ordinary letters or Chinese characters, or 27 flags. The title itself never changes.

### Your own tunes

- The menu of tunes ends with "Write a tune", which asks for a title, a speed and a melody. Save refuses a tune that breaks either of the next two rules, says why, and keeps what you wrote.
- A title has 1 to 30 characters of any kind, once the spaces at its ends are trimmed, and titles may repeat. A character is what a reader would count as one, such as a flag, or a letter with its accent.
- A melody has up to 64 steps, and 3 to 9 different notes. A step is one of the twenty notes from D3 to A4, a dash that holds the note before, or a dot for a rest. It lasts 400 ms at Slow, 300 at Medium and 200 at Fast.
- Tap the steps in on the keys, or type them with spaces between, in either case: `G3 - d3 . F#3`. A black key takes either name, as F#3, F♯3, Gb3 or G♭3. Choose a step to change it, insert before it or remove it. Enter in the title or the melody saves, and Cancel changes nothing.
- A key sounds its note even if the workshop's noises are off. The birds show the melody as you go, and whistle it when asked, with a word that isn't a step as a rest.
- Your tunes follow the nine in the menu, oldest first, and play like them. Their heaps depend only on the set of different notes and the heap's number.
- The pencil beside the menu edits or deletes the open tune, if it's yours. An edit with the same set of notes keeps all pipes and stars. One with another set starts again at heap no. 1, and asks first if that would lose any. Deleting always asks, and then opens Hot Cross Buns.

### Links

- "Copy a link", along the top, copies a link that plays your truck for a friend as it stands, in any tune and with any pipes or none. For a whole organ it's the same as the verdict's link. Pieces on the bench aren't in it, and your work and a tune that's playing carry on.
- A link carries the whole of your own tune, so it outlasts any change of yours. One that's copied before you weld anything gives none of your words away.
- Copying or opening a link never changes anyone's own pipes, stars or menu. "Try the same heap" gives a friend the heap without your pipes. For your own tune, it adds that to their menu, or uses their oldest with the same title, speed and melody.
- A link marks each bare note, as in `buns.1.OCTAVE.bare.bare`, so an unfinished truck isn't mistaken for a damaged one. The friend gets its pipes, sour ones too, and in place of the stars a sentence that names the bare notes from low to high. If every note is bare, the page suggests hearing the birds.
- A link that's cut short or otherwise damaged says so. If it names no tune and heap that exist, or a tune that couldn't be saved, you get your own truck. If it leaves an unmarked note without a pipe, you get the pipes that could be welded, the names of all the notes that have none, and no stars. Anything after the last note's pipe and a further dot is ignored.

### Two tabs

- Other open tabs follow, and never drop a tune that this one saved.
- The music in your own yard stops when another tab changes the truck on the screen, whether its pipes, its heap or its tune, and plays on through work on another tune. A friend's truck, the birds on its page and the birds whistling a draft play to the end, whatever another tab does.
- If another tab deletes the tune that you're editing, your draft stays, and Save adds it again without its pipes or stars.
- If another tab has changed the tune's title, speed or melody since you opened its editor, Save first asks whether to replace it. "Replace it" saves your draft as it stands, and "Keep writing" saves nothing and keeps it. Save doesn't ask if the saved tune is the same as your draft, or is back to what you opened, or if the other tab has only welded, cut or changed heap.
- If that Save would lose pipes or stars too, that's a second question, and nothing changes until both have a yes. An edit that's saved while a question is open gets a question of its own.

### Small screens

- On a phone of 390 by 800, all that you need to play is on one screen, and an upright tablet has the same layout. There the notes' cards are in a row that scrolls, the chosen one comes into view, and "Copy a link" is just its icon. Writing a tune may scroll down, and so may playing on a smaller screen.
- From 280 pixels wide up, no page or dialog scrolls sideways, apart from that row. Each dial in a verdict or on a friend's page is at least 40 pixels wide, and no part of a reading is covered or cut off. Where there's little room, a reading takes two lines.

## Known limits

- A link that's cut down to another listed word, as MIDDLE to MID, can't be told from a true one.
- A link that's cut inside its heap's number is called damaged, but "Try the same heap" then offers another heap, such as no. 1 for no. 12.
- A damaged link stays in the address, so a reload says again that it's damaged.
- A browser that's killed just after a change of tune may reopen on the earlier tune. The work is still there in the menu.
- If one own tune in a save can't be read, they're all hidden, with no message. That has only been seen in a save that was edited by hand.
- A browser has no lock on its storage. Two Saves of one tune at the same instant may go either way, with no question. If they're of different tunes, the tab that was overwritten puts its own back, so it has to stay open for that moment.
- The word list was written for this page, and has about 21,000 words with their endings, so it lacks some real ones.

## The code

It's all in site/src, and app.stet is the page.

- **The rules** have no vars or views. They're the files in the table of proofs, apart from show and sharing, and also draft, entry, hints, search, metal, synth, tape and wording.
- **The state** is in four files. game.stet has the bench, hints and Undo, show.stet has what's playing, and editor.stet has the draft. saves.stet has all that's stored, and how tabs agree.
- repertoire.stet changes the menu's tunes, keys.stet reads the keyboard, and speaker.stet is the way out to Web Audio. The rest are views.
- **A file's tests** are beside it. Those of two tabs are in two_tabs/, those of phones and sideways scrolling in layout/, and those of Undo in undo.tests. Their helpers are in support/.

Heaps and hints use only the 3,300 words in words/everyday.txt. Words can be added to words/further.txt freely. A change to everyday.txt, or to the order of the tunes or the notes, can deal different heaps, and saved games and links would then lose the pipes that no longer fit. puzzle.tests fails if it does.

The page uses Stet's look, icons, dialog, menus, toasts, tooltips, shortcuts and undo. It leaves out extra/data_table, since the tuner's readings are a few dials with nothing to sort or filter, and extra/sortable, since a word is quicker to retype than to drag into order, and its order doesn't change its pitch. A melody's steps don't use it either, since they're changed, inserted and removed, and never put in another order.
