@import "stet/look";

@palette { color: #f5a524; gray: neutral }

:root {
  --amber: #f5a524;
  --cream: #f6ead6;
  --faint: #b3a7ad;
  --seam: #3a333d;
  --dead-on: #ffd75e;
  --close: #7fdc9a;
  --sour: #ff8a75;
  --dusk: linear-gradient(#262050, #57356f 30%, #c25a6c 58%, #f5a05a 76%);
  --font-heading: Rockwell, "Roboto Slab", "DejaVu Serif", Georgia, serif;
  color-scheme: dark;
}

/* The widgets take the yard's own purplish grays. */
.yard { --background: #19161b; --popover: #2a252d; --secondary: #40374a; --accent: #4a4054; }

body { margin: 0; background: #19161b; }
h1, h2, p { margin: 0; }

.yard {
  display: flex;
  flex-direction: column;
  min-height: 100dvh;
  color: var(--cream);
  outline: none;
}

.masthead {
  display: flex;
  flex-wrap: wrap;
  align-items: center;
  gap: 8px;
  padding: 8px 18px;
  border-bottom: 1px solid var(--seam);
}

h1 { margin-right: 12px; color: var(--amber); font-size: 1.35rem; font-weight: 800; }
.workshop h2 { font-size: 1rem; }

/* A sentence that names a button shows its icon, which is all that a phone has of it. */
.suggestion > svg, .help p > svg { display: inline; margin-right: 4px; vertical-align: -0.15em; }

/* Here a tune's long name gives way, so that no button is left alone on a second row. */
@media (min-width: 1001px) {
  .masthead { flex-wrap: nowrap; }
  .masthead > h1, .masthead > .icon { flex: none; }
}

main { flex: 1; display: grid; grid-template-columns: minmax(0, 1fr) clamp(400px, 36vw, 560px); }
.truck-side, .workshop { display: flex; flex-direction: column; }
.workshop { border-left: 1px solid var(--seam); background: #242027; }

/* On a narrow screen the whole game is in one column. The truck gets whatever height the rest leaves,
   so the piles stay under the player's finger when a sentence above them takes another line. */
@media (max-width: 860px) {
  main { grid-template-columns: minmax(0, 1fr); grid-template-rows: auto 1fr; }
  main.own { grid-template-rows: 1fr auto; }
  .workshop { border-left: 0; }
  .masthead { gap: 2px 6px; padding: 2px 8px 6px; }

  .masthead > button, .transport > button, .advice > button, .tools > button {
    height: 40px;
    min-height: 0;
    font-size: 0.875rem;
  }

  /* The title shares a row with the three small buttons, and the tune has the next. It shrinks to
     leave them room, since a second line would push the piles off the screen. */
  h1 { order: -2; flex: 1 0 calc(100% - 154px); margin: 0; font-size: min(1.1rem, 5vw); line-height: 34px; }
  h1 { overflow: hidden; text-overflow: ellipsis; white-space: nowrap; }
  .masthead:has(.copy) h1 { font-size: clamp(0.7rem, 7.5vw - 12.5px, 1.1rem); }
  .masthead > .icon { order: -1; height: 34px; }

  /* A notice goes over the sky, to keep it off the piles and the buttons. */
  .toasts { --toasts-inset: 88px 8px auto auto; }
}

/* On the smallest screens, the buttons that start and stop a tune take a third row. */
@media (max-width: 340px) {
  .toasts { --toasts-inset: 130px 8px auto auto; }
}

/* A link that couldn't be copied is one long word, which mustn't push the notice's × out of reach. */
.toast > span { max-height: 10lh; overflow-y: auto; overflow-wrap: anywhere; }

dialog.confirm { border: 1px solid var(--seam); background: #242027; color: var(--cream); overflow-wrap: anywhere; }
.confirm-buttons button { min-height: 44px; }

.tuning-none { --tuning: #6b6066; }
.tuning-dead_on { --tuning: var(--dead-on); }
.tuning-close { --tuning: var(--close); }
.tuning-sharp, .tuning-flat { --tuning: var(--sour); }

.metal-chrome { --metal: #c3ccd6; }
.metal-rust { --metal: #d4794a; }
.metal-brass { --metal: #e5b94e; }
.metal-blued { --metal: #8ea3d6; }
.metal-primer { --metal: #8fb5a5; }

.metal-flex {
  --metal: #b5aeab;
  --ribs: repeating-linear-gradient(90deg, #0000 0 3px, #0002 3px 5px);
}

/* A length of pipe lying on its side, with a shine along it and a flange at each end. */
.piece {
  display: grid;
  place-content: center;
  border-radius: 4px;
  background:
    linear-gradient(90deg, #0005 0 1px, #fff5 1px 3px, #0003 3px 4px, #0000 4px calc(100% - 4px),
      #0003 0 calc(100% - 3px), #fff4 0 calc(100% - 1px), #0006 0),
    linear-gradient(#0005, #fff9 22%, #fff2 42%, #0000 62%, #0008),
    var(--ribs, none),
    var(--metal);
  color: #1b1418;
  font-size: 1.15rem;
  font-weight: 800;
  text-shadow: 0 1px 0 #fff6;
}

@media (prefers-reduced-motion: reduce) {
  *, ::before, ::after { animation: none !important; transition: none !important; }
}
