# The Exhaust Pipe Organ

A word game that you can hear. Each letter is a piece of exhaust, from A at 5 cm to Z at 30 cm. Spell a word and its pieces weld into one pipe, and longer pipes sound lower. Weld a pipe for each note of a tune, all from one heap, and then start the truck. It plays just what you built, sour notes included.

- Type a word or tap its pieces, and press Enter to weld it. Aim for the green mark on the ruler. Pieces that would reach it light up.
- One star is for a pipe on every note, two for all of them in tune, and three for all of them right to the centimeter. "In tune" is within 3% of the note's length in the first two tunes, and 2% after that.
- There are nine tunes, of three to nine pipes, and each has as many heaps as you like. The mechanic gives hints, a letter at a time, and they cost nothing.
- The birds on the wires are the score. They'll whistle the tune for you, and they keel over at a sour pipe.
- After a performance, you can save it as a WAV file, or copy a link that plays your truck for a friend. Your pipes and stars are kept in the browser.

It's written in Stet, whose pages are experimental, and it has only been tried in Chromium.

    stet run --watch    # serves it at http://127.0.0.1:8080
    stet test
    stet prove
    stet release        # writes the site to site/dist

## The rules, and how they're kept

These are proved, for every heap and everything that a player can do.

| Rule | Where |
|-|-|
| Anagrams have the same length, and so the same frequency. | pitch.stet |
| No piece is in two pipes, and none is lost: the loose pieces, the bench and the pipes always add up to the heap. That holds for a saved game or a link that was edited by hand, too. | organ.stet |
| Every pipe is a word from the list, and any listed word on the bench can be welded. | organ.stet |
| Every heap that's made has the pieces for a listed word of exactly the right length for each note, all at once. | puzzle.stet |
| A pipe counts as in tune just when it's within the allowed error, and the stars follow from that. | pitch.stet, organ.stet |
| The truck's score gives each note the length of the pipe on that note's stand. | score.stet |
| The plan behind a hint is a whole organ that's in tune. The search isn't proved: its result is checked on every call, and the heap's own answer is used if that fails. | hints.stet |
| Saving an organ never lowers a tune's best stars, or changes another tune's work. | garage.stet |

These are only tested.

- The letters' lengths and their sum, which the proofs above take as given, and that a longer pipe sounds lower.
- That making a heap never stops for want of a word. Every note has several.
- That the sound has the score's pitches. Tests measure the synthesized samples and the saved recording, to within two cents. No test or person has judged how pleasant it sounds.
- That following the hints tunes an organ, with at most one word for each note.
- Reading the melodies, and everything on the screen: the figures, the drawings' scale, the keys, undo, saving, two tabs at once, and links.

## The code

It's all in site/src. The files in the table, with tunes, words, search, links, wording, metal, synth and tape, have no vars or views. game.stet and show.stet have the page's state, speaker.stet is the way out to Web Audio, and the rest are views.

The word list was written for this page, and has about 21,000 words with their endings, so it will lack some real ones. Heaps and hints use only the 3,300 in words/everyday.txt. Words can be added to words/further.txt freely. A change to everyday.txt, or to the order of the tunes, deals different heaps, and saved games and links then lose the pipes that no longer fit.

The page uses Stet's look, icons, dialog, menus, toasts, tooltips, shortcuts and undo. It leaves out extra/data_table, since the tuner's readings are a few dials with nothing to sort or filter, and extra/sortable, since a word is quicker to retype than to drag into order, and its order doesn't change its pitch.
