# The Exhaust Pipe Organ

A word game that you can hear. Each letter is a piece of exhaust, from A at 5 cm to Z at 30 cm. Spell a word and its pieces weld into one pipe, and longer pipes sound lower. Weld a pipe for each note of a tune, all from one heap, and then start the truck. It plays just what you built, sour notes included.

- Type a word or tap its pieces, and press Enter to weld it. Aim for the green mark on the ruler. Pieces that would reach the chosen note light up, even when the mark has moved to another note that the word suits. An unfinished word isn't kept: the bench is emptied by a reload, a change of tune or heap, or another tab's work on the same tune.
- Undo takes back a weld, a cut or a change of heap. The pipes, the bench and the chosen note are then as they were just before that step, unless another tab has since changed that heap. It goes back up to 100 steps, but not past a reload, a change of tune, saving or deleting one, or another tab's work on the same tune.
- One star is for a pipe on every note, two for all of them in tune, and three for all of them right to the centimeter. "In tune" is within 3% of the note's length in the first two tunes, and 2% after that.
- There are nine tunes, of three to nine pipes, and you can write your own. Each has as many heaps as you like. Beethoven's Fifth is an arrangement for five pipes, which follows the score for its first eight notes. Pipes that you leave behind in one are kept under Other heaps. The mechanic gives hints, a letter at a time, and they cost nothing.
- The birds on the wires are the score. They'll whistle the tune for you, and they keel over at a sour pipe.
- The music in your own yard stops when another tab changes the truck on the screen, whether its pipes, its heap or its tune, and plays on through work on another tune. A friend's truck, the birds on its page and the birds whistling a draft play to the end, whatever another tab does.
- When a whole organ has played, its verdict lets you save a WAV file, or copy a link that plays your truck for a friend. There's no verdict if you used the bench meanwhile. Your pipes and stars are kept in the browser.
- The WAV file is named after the tune, as in `Steps on exhaust pipes.wav`. A disk limits a name's length, so it has at most the title's first 217 bytes in UTF-8, cut between whole characters and to nothing if need be. That holds 30 ordinary letters or Chinese characters, or 27 flags. The title itself never changes.
- "Copy a link", along the top, copies a link to the truck as it stands, in any tune and with any pipes or none. Pieces on the bench aren't in it, and your work and a tune that's playing carry on. For a whole organ it's the verdict's link. On a narrow screen the button is just its icon.
- A friend who opens an unfinished truck gets its pipes, sour ones too, and in place of the stars a sentence that names the bare notes from low to high. If every note is bare, the page suggests hearing the birds. "Try the same heap" doesn't give them your pipes.
- A damaged link says so. If it names no tune and heap that exist, you get your own truck. A link marks each bare note, as in `buns.1.OCTAVE.bare.bare`, so an unfinished truck isn't mistaken for a damaged one. If it leaves any other note without a pipe, you get the pipes that could be welded, the names of all the notes that have none, and no stars. But a link that's cut down to another listed word, as MIDDLE to MID, can't be told from a true one. Anything after the last note's pipe and a further dot is ignored, and copying or opening a link never changes your own pipes or stars.
- On a phone of 390 by 800, all that you need to play is on one screen. Writing a tune may scroll down, and so may playing on a smaller screen. An upright tablet has the same layout. In that layout the notes' cards are in a row that scrolls, and the chosen one comes into view. From 280 pixels wide up, no page or dialog scrolls sideways, apart from that row.
- From 280 pixels wide up, each dial in a verdict or on a friend's page is at least 40 pixels wide, and no part of a reading is covered or cut off. Where there's little room, a reading takes two lines.

## Your own tunes

The menu of tunes ends with "Write a tune", which asks for a title, a speed and a melody.

- A title has 1 to 30 characters of any kind, once the spaces at its ends are trimmed, and titles may repeat. A character is what a reader would count as one, such as a flag, or a letter with its accent.
- A step lasts 400 ms at Slow, 300 at Medium and 200 at Fast. It's one of the twenty notes from D3 to A4, a dash that holds the note before, or a dot for a rest. A tune has up to 64 steps, and 3 to 9 different notes. Save refuses any other, says why, and keeps what you wrote.
- Tap the steps in on the keys, or type them with spaces between, in either case: `G3 - d3 . F#3`. A black key takes either name, as F#3, F♯3, Gb3 or G♭3. Choose a step to change it, insert before it or remove it. A key sounds its note even if the workshop's noises are off. The birds show the melody as you go, and whistle it when asked, with a word that isn't a step as a rest. Enter in the title or the melody saves. Cancel changes nothing, and a draft doesn't outlast a reload.
- Your tunes follow the nine in the menu, oldest first, and are kept in the browser. They play like the nine, within 2%, but their verdicts offer no next tune. Their heaps depend only on the set of different notes and the heap's number.
- The pencil beside the menu edits or deletes the open tune, if it's yours. An edit with the same set of notes keeps all pipes and stars. One with another set starts again at heap no. 1, and asks first if that would lose any. Deleting always asks, and then opens Hot Cross Buns. Saving or deleting ends Undo's history.
- Other open tabs follow, and never drop a tune that this one saved. If another tab deletes the tune that you're editing, your draft stays, and Save adds it again without its pipes or stars.
- If another tab has changed the tune's title, speed or melody since you opened its editor, Save first asks whether to replace it. "Replace it" saves your draft as it stands, and "Keep writing" saves nothing and keeps it. Save doesn't ask if the saved tune is the same as your draft, or is back to what you opened, or if the other tab has only welded, cut or changed heap. If pipes or stars would be lost too, that's a second question, and nothing changes until both have a yes. An edit that's saved while a question is open gets a question of its own. But a browser has no lock on its storage, so two Saves of one tune at the same instant may go either way, with no question.
- A link carries the whole tune, so it outlasts any change of yours. One that's copied before you weld anything gives none of your words away. Opening it adds nothing to a friend's menu. "Try the same heap" adds the tune, or uses their oldest with the same title, speed and melody. A link that's cut short, or whose tune couldn't be saved, is damaged.

## Running it

It's written in Stet, whose pages are experimental, and it has only been tried in Chromium.

    stet run --watch    # serves it at http://127.0.0.1:8080
    stet test --scripts # the scripts need Python 3.10 or later, and Chromium
    stet prove
    stet release        # writes the site to site/dist

## The rules, and how they're kept

The rules in this table are proved, for every tune and heap. The proofs are about what the game works out. That the page then draws it, words it, sounds it and stores it, at the right moment and for the tune on the screen, is only tested. So is whatever is in the middle column.

| Proved | Only tested | File |
|-|-|-|
| A is 5 cm and so on up to Z at 30, and a pipe's length is the sum of its letters. Anagrams have the same pitch, and of any two pipes the longer is the lower. | The pitches themselves, and that each note has the right length. | pitch, organ |
| No piece is in two pipes, and none is lost: the loose pieces, the bench and the pipes always add up to the heap. That holds even for a save or a link that was edited by hand. | | organ |
| Every pipe is a word from the list, and any listed word on the bench can be welded. Every listed word is two to nine letters, so it fits on the bench. | Reading the list from its files. | organ, words |
| Every heap can earn three stars: it has the pieces for a listed word of exactly the right length for each note, all at once. That goes for your own tunes too, and dealing a heap can't crash or hang. | That a later version deals the same pieces. | puzzle, organ |
| The allowed error is 3% in the first two tunes and 2% in every other. A pipe is in tune just when it's within that, and the ± on its card and the stars agree. | | tunes, pitch, organ |
| The truck's score has the melody's notes, each at the length of the pipe that you built for it. Each starts on its step, lasts as long as it's held and at least 150 ms, and never overlaps the next or is cut off. The birds' score is the same, at the right lengths. | That each of the nine tunes gets its own melody and tempo. | classics, melody, score |
| The truck and the birds never play anything but their score. | That they play at all, and the birds' whistling of a tune that's still being written. | show |
| A saved organ comes back with its tune, heap and pipes, though not the pieces on the bench. Saving it doesn't change another tune's work. In the nine tunes, it also keeps your best stars and your pipes in other heaps. | That your own tunes keep their best stars and other heaps too. The way back through Other heaps. | garage, folder |
| A link, finished or not, opens with the same tune and heap, and each pipe on its own note. For your own tune that includes its title, speed and melody. Nothing else, such as the bench, goes into it. No link can crash or hang the code that reads it. | Getting the link out of the browser's address. | links |
| A link that's just as it was copied is never called damaged. In any link, a note gets the very word that's written for it, or no pipe. The notes with no pipe are listed from low to high, and the link is damaged unless it marks them all as bare. | That a link with no such tune or heap is called damaged. | links |
| A link that's cut short never opens as another tune, and it's called damaged if the cut leaves a note without its pipe. (A cut can still shorten the heap's number, or turn the last word into another, as MIDDLE to MID.) | | links |
| Whatever is copied ends with the organ's link. Copying saves nothing, and starts or stops no sound. | That it's copied at all, and the site's address in front of it. That the bench, the chosen note, a hint and Undo carry on. | sharing |
| A recording's name has at most 238 bytes, and ends `on exhaust pipes.wav`. A title of up to 217 bytes is in it whole. | That a longer title keeps as many whole characters as fit. That the file then arrives, which test/recording.py tries in Chromium. | wording |
| Your own tune has a title of 1 to 30 characters, at most 64 steps, 3 to 9 different notes and no dash without a note to hold, even if it came from a link or a save. Each word that you type is one step, and the truck's score has just those notes, at 400, 300 or 200 ms a step. | That Save takes every tune that meets these rules. Which note a word or a key names, and how a title's characters are counted. | composition, score |
| Two of your own tunes with the same set of notes have the same heaps. An edit keeps all pipes and stars if it keeps that set, and leaves none if it doesn't. If it would lose any, the game knows beforehand. | That the page then asks you. | puzzle, folder |
| Saving an edit is refused, and changes nothing, just when it would replace a title, speed or melody other than the one that was opened or agreed to, or would lose pipes or stars without a yes. It isn't refused for a saved tune that's the same as the draft. | That the page remembers the tune that you opened, asks the right question, and passes on your answer. | folder |
| Adding, editing, deleting or welding in one of your own tunes, or taking one from a link, leaves your others as they were. Opening one leaves your work on the nine alone. A tune that you write goes last, a link uses your oldest match if there is one, and welding never brings back a deleted tune. | | folder, garage |

Unless a row says that something can't crash or hang, that isn't proved: the rule holds whenever the code finishes. The proofs also assume that memory doesn't run out, and that the functions used to state the rules finish. The rows for show and sharing use Stet's proofs about a page's actions, which are experimental.

These hold because the code checks its own answer.

- The plan behind a hint is a whole organ that's in tune, so a hint's word is listed, in tune and made of the heap's pieces. The search isn't proved: its result is checked on every call, and the heap's own answer is used if that fails.
- The build checks the letters of every listed word, that every note has an everyday word, and its reading of each melody. The proofs above rest on those checks, and a release stops if one fails.

These are only tested, too.

- That the sound has the score's pitches and timing. Tests measure the samples for every length of word, and the saved recording, to within two cents. Timing is measured for Hot Cross Buns alone. No test or person has judged how pleasant it sounds.
- What reaches the loudspeaker. test/loudspeaker.py plays the built page in Chromium, and records Web Audio's output in place of a sound card. It measures each note of Hot Cross Buns from the truck and the birds, a weld, and the silence after a stop, even if a phone call has interrupted the tune.
- That old saves and links still work. Tests pin the words that heaps are dealt from and about 200 heaps of each tune, and open an old save and an old link for each. They pin own tunes' links, saves and some heaps too.
- That each melody matches a second copy in sol-fa, note by note, and keeps its tempo. Neither copy was checked against a printed score.
- That the page saves every change to the pipes. Two `tested claim`s in game.stet check that after each step of every page test. test/crash.py kills Chromium a few seconds after a weld, and finds the pipes still there.
- That a link with no such tune or heap gets its notice, and that opening a link leaves your save alone. A test damages links for every tune at random, and reads the page and the save back.
- That two tabs keep each other's tunes. A test draws runs of writing, editing, deleting, accepting and welding in two tabs, and checks that the other tunes stay as they were. test/two_tabs.py has two real tabs save at the same instant. The tab that was overwritten then puts its tune back, so it has to stay open for that moment.
- That Save asks about another tab's edit. A test tries each kind of draft against each kind of work in another tab, both before Save and while its question is open. Another has an edit that the tab never heard of, as when it was frozen.
- That another tab stops only the music of a truck that it has changed. A test tries the truck and the birds, in your own yard and a friend's, and a draft, against ten kinds of work in a second tab.
- That an own tune's link, or an unfinished truck's, is called damaged wherever it's cut, apart from the limit about MID.
- That a browser which won't copy shows the link instead, and that a second press isn't lost while the first is waiting. test/clipboard.py tries both in Chromium, with a stand-in for the clipboard.
- That following the hints tunes an organ, with at most one word for each note.
- That Undo puts back the pipes, the bench and the chosen note. A test draws runs of steps, and compares the page after each Undo with the page just before that step.
- That the game fits a phone. Tests play a crowded heap of each tune, and an own tune's with 24 letters, in Chromium at 390 by 800 with a touch screen, and measure every part after each step. They measure the buttons for writing too. For sideways scrolling, they open each page, menu and dialog at 34 widths from 280 to 1280, and check there that the examples in How to play are whole and to scale. No real phone has been tried.
- That the dials can be read. Tests measure the list's widest word and figures of four digits, in a verdict and on a friend's page, at 34 widths from 280 to 1280.
- Everything on the screen: the figures, the drawings' scale, the keys, and two tabs at once.

## The code

It's all in site/src. The files in the table, apart from show and sharing, have no vars or views, and nor do draft, hints, search, metal, synth and tape. game.stet, writing.stet and show.stet have the page's state, speaker.stet is the way out to Web Audio, and the rest are views.

The word list was written for this page, and has about 21,000 words with their endings, so it will lack some real ones. Heaps and hints use only the 3,300 in words/everyday.txt. Words can be added to words/further.txt freely. A change to everyday.txt, or to the order of the tunes or the notes, can deal different heaps, and saved games and links would then lose the pipes that no longer fit. puzzle.tests fails if it does.

The page uses Stet's look, icons, dialog, menus, toasts, tooltips, shortcuts and undo. It leaves out extra/data_table, since the tuner's readings are a few dials with nothing to sort or filter, and extra/sortable, since a word is quicker to retype than to drag into order, and its order doesn't change its pitch. A melody's steps don't use it either, since they're changed, inserted and removed, and never put in another order.
