@import "stet/look";

/* Wine, linen and a serif, as on a menu card. */
@palette { color: #6d2852; gray: warm }

:root {
  --font-heading: "Iowan Old Style", "Palatino Linotype", Palatino, Charter, Georgia, serif;
  --radius: 0.6rem;
  --floor: light-dark(#f8f3ea, #211d1b);
  --cloth: light-dark(#ecdfc8, #3b322a);
  --cloth-edge: light-dark(#d6c5a6, #574a3d);
  --meets-chosen: light-dark(#fdeab8, #43330f);
  --stay: light-dark(#1660b0, #7db8f5);
  --reunion: light-dark(#0b7268, #5ed3c4);
}

/* A dialog that's opened from a table's cell would otherwise inherit these from it. */
dialog { text-align: start; white-space: normal }
dialog h2 { font: 600 1.3rem var(--font-heading); overflow-wrap: anywhere }
dialog [role=combobox] { width: 100% }

.reunion { color: var(--reunion) }
.alert, .empty { max-width: none; overflow-wrap: anywhere }
.with-aside { display: grid; grid-template-columns: minmax(0, 1fr) 19rem; gap: 1.5rem; align-items: start }

/* The chosen guest's bar floats over the seats, so the page has to scroll them clear of it. */
:root:has(.guest-bar) { scroll-padding-bottom: 15rem }

@media (width < 52rem) {
  :root:has(.guest-bar) { scroll-padding-bottom: 18.5rem }
  .with-aside:has(.guest-bar) { padding-bottom: 14rem }
  .with-aside { grid-template-columns: minmax(0, 1fr) }
  .with-aside > form { order: -1 }
}

/* Bars, tabs and hints, which are just no use on paper. */
@media print {
  .screen-only { display: none !important }
}

/* Who knows whom, and who is kept apart, is never printed. Anything that could give either away is
   marked `secret`. Any question or refusal might, so the page is also printed without its dialogs,
   except one that's marked as safe. Stet's look already leaves the notices off. */
@media print {
  .secret, dialog:not(.printable) { display: none !important }
}

.sign-in { width: 100%; max-width: 24rem; margin-inline: auto }
.signed-out { visibility: hidden }
.sign-in-again { width: 26rem; border: 0; background: none; box-shadow: none }
.sign-in-again[open] { display: grid; gap: 1rem }
.sign-in-again > .row { order: -1 }
.sign-in-again::backdrop { background: var(--background) }
fieldset[name=code] { display: contents }
