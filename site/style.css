@import "stet/look";

@palette { color: #2f4fb5; gray: cool }

:root {
  --radius: 10px;
  --font-size: 15px;
  /* Amber always means that something is waiting for an answer. */
  --waiting: light-dark(#fff7e3, #2f2712);
  --waiting-edge: light-dark(#ecc96b, #6e591f);
}

/* The frame */
.logo { display: inline-grid; place-items: center; flex: none; width: 1.9em; height: 1.9em; border-radius: .5em; background: var(--primary); color: var(--primary-foreground) }
.logo svg { width: 1.1em; height: 1.1em; color: inherit }
.signed-in { flex-wrap: nowrap; justify-content: space-between }
.signed-in a { display: flex; align-items: center; gap: .5rem; min-width: 0; color: inherit; text-decoration: none }
nav a { position: relative }
.count { position: absolute; inset-block-start: .3rem; inset-inline-end: .4rem; min-width: 1.4rem; padding: 0 .4rem; border-radius: 1rem; background: #f5c542; color: #3b2c00; font-size: .78rem; font-weight: 700; line-height: 1.4rem; text-align: center }
@media (max-width: 40rem) { .count { inset-block-start: .1rem; inset-inline-end: calc(50% - 2rem) } }
.flow > section { padding-top: 0; border-top: 0 }
.stats { grid-template-columns: none; grid-auto-flow: column; grid-auto-columns: 1fr; margin-bottom: 1.5rem }
.another-manager { color: var(--muted-foreground); font-size: .875rem }
.short-form { max-width: 28rem }

/* Signing in */
.welcome { display: grid; grid-template-columns: repeat(auto-fit, minmax(min(19rem, 100%), 1fr)); gap: 3rem; place-content: center; align-items: center; max-width: 56rem; min-height: 100dvh; margin-inline: auto; padding: 1.5rem }
.welcome .logo { font-size: 1.8rem }
.welcome h1 { font-size: 2.5rem }
.welcome h1 + p { color: var(--muted-foreground); font-size: 1.15rem }
.sign-in { width: 100%; max-width: 24rem; margin-inline: auto }
.signed-out { visibility: hidden }
.sign-in-again { width: 26rem; border: 0; background: none; box-shadow: none }
.sign-in-again[open] { display: grid; gap: 1rem }
.sign-in-again > .row { order: -1 }
.sign-in-again::backdrop { background: var(--background) }

/* Items */
.kind { display: inline-grid; place-items: center; flex: none; width: 2.8em; height: 2.8em; border-radius: .7em; background: light-dark(oklch(94% .04 var(--hue)), oklch(32% .06 var(--hue))); color: light-dark(oklch(45% .14 var(--hue)), oklch(85% .1 var(--hue))) }
.kind svg { width: 1.4em; height: 1.4em }
.kind-laptop { --hue: 262 }
.kind-phone { --hue: 160 }
.kind-tablet { --hue: 305 }
.kind-monitor { --hue: 215 }
.kind-headset { --hue: 355 }
.kind-camera { --hue: 40 }
.kind-pass { --hue: 120 }
.kind-other { --hue: 70 }
.tag { display: inline-block; padding: 0 .4em; border: 1px solid var(--border); border-radius: 4px; background: var(--background); color: var(--muted-foreground); font: 500 .75rem/1.6 ui-monospace, monospace; vertical-align: .08em }
.item-title { display: flex; flex: 1 1 14rem; align-items: start; gap: .8rem; min-width: 0; overflow-wrap: anywhere }
form > .item-title { flex: none }
.item-title small, .timeline small { display: block; color: var(--muted-foreground) }
.item-name { margin: 0; font-weight: 600 }
.item-name a { color: inherit; text-decoration: none }
.item-name a:hover { text-decoration: underline }
q { display: block; font-style: italic; overflow-wrap: anywhere }

.held { display: grid; grid-template-columns: repeat(auto-fill, minmax(min(19rem, 100%), 1fr)); gap: 1rem; padding: 0; list-style: none }
.held > li { display: grid; grid-template-rows: 1fr auto; gap: 0; padding: 0; overflow: hidden }
.held > li > .item-title { padding: 1rem }
.held > li > .row { gap: .4rem; padding: .6rem 1rem; border-top: 1px solid var(--border) }
.held > .on-offer, .held > .on-offer > .row { border-color: var(--waiting-edge) }
.held > .on-offer > .row { background: var(--waiting) }
.waiting-for { margin: 0; flex-basis: 100%; font-size: .875rem; font-weight: 500 }

/* Offers */
.offers { display: grid; gap: .6rem; padding: 0; list-style: none }
.offers > li { display: flex; flex-wrap: wrap; align-items: center; gap: .6rem 1rem; padding: .8rem; border: 1px solid var(--waiting-edge); border-radius: var(--radius); background: var(--waiting) }
.offers > li > .row { gap: .4rem; margin-inline-start: auto }
.ticking { margin-block: .8rem .6rem; padding-inline: calc(.8rem + 1px) }
.offers time { white-space: nowrap }
.route { color: var(--foreground) }

/* History */
.timeline { padding: .6rem 0 0; list-style: none; overflow-wrap: anywhere }
.timeline li { position: relative; margin: 0; margin-inline-start: 5px; padding-block-end: .9rem; padding-inline-start: 1.2rem; border-inline-start: 2px solid var(--border) }
.timeline li:last-child { border-color: transparent }
.timeline li > * { position: relative; top: -.35rem; margin: 0 }
.timeline li::before { content: ""; position: absolute; inset-inline-start: -6px; width: 10px; height: 10px; border-radius: 50%; background: var(--dot, #98a1b3); outline: 3px solid var(--background) }
.event-offered { --dot: #e0a81c }
.event-accepted, .event-taken_back { --dot: #2a9d63 }
.event-declined, .event-retired { --dot: #d6493f }

/* Forms and tables */
dialog [role=combobox] { width: 100% }
.receiver { min-width: 0; white-space: normal; overflow-wrap: anywhere }
.pasted { min-height: 9rem; max-height: 40dvh; font-family: ui-monospace, monospace; font-size: .85rem }
.field-pair { display: grid; grid-template-columns: 1fr 1fr; gap: 1rem; align-items: start }
.with-picture { display: flex; align-items: center; gap: .7rem; font-weight: 600 }
.with-picture .kind { font-size: .75rem }
.under { display: block; color: var(--muted-foreground); font-weight: 400 }

/* Importing */
dialog:has(.import) { width: 56rem }
.import-columns { display: grid; grid-template-columns: repeat(auto-fill, minmax(max(9rem, 30%), 1fr)); gap: .8rem 1rem }
.import-columns select { width: 100%; min-width: 0 }
.import-preview { display: grid; grid-template-columns: minmax(0, 1fr); gap: .8rem }
.import-preview .stats { grid-template-columns: repeat(auto-fit, minmax(5rem, 1fr)); grid-auto-flow: row; gap: 1rem; margin: 0 }
.import-preview td { overflow-wrap: anywhere }
@media (max-width: 40rem) { .import-preview td { flex-basis: 100% } }

/* The item or the person that a screen or a card is about */
.subject { display: flex; flex: 1 1 auto; align-items: center; gap: .9rem; min-width: 0 }
.subject > hgroup { flex: 1; min-width: 0; overflow-wrap: anywhere }
.subject > .avatar { flex: none; width: 2.8rem; height: 2.8rem; font-size: 1rem }
.subject h2 a { color: inherit; text-decoration: none }
.subject h2 a:hover { text-decoration: underline }
header .subject > .kind { font-size: 1.25rem }

/* Leavers */
.leaver-overdue { border-color: var(--destructive) }
.holdings { display: flex; flex-wrap: wrap; gap: 1.2rem 2rem }
.leaver .holdings { margin-top: 1rem; padding-top: 1rem; border-top: 1px solid var(--border) }
.holdings > :first-child { flex: 2 1 16rem; min-width: 0 }
.holdings > :last-child { flex: 3 1 28rem; min-width: 0 }
.holdings h3 { margin-bottom: .7rem; color: var(--muted-foreground); font-size: .85rem }
.to-return { display: grid; gap: .7rem; padding: 0; list-style: none }
