@import "stet/look";

@palette { color: #2f4fb5; gray: cool }

:root {
  --radius: 10px;
  --font-size: 15px;
  /* Amber always means that something is waiting for an answer. */
  --waiting: light-dark(#fff7e3, #2f2712);
  --waiting-edge: light-dark(#ecc96b, #6e591f);
}

/* The frame */
.logo { display: inline-grid; place-items: center; flex: none; width: 1.9em; height: 1.9em; border-radius: .5em; background: var(--primary); color: var(--primary-foreground) }
.logo svg { width: 1.1em; height: 1.1em; color: inherit }
.signed-in { flex-wrap: nowrap; justify-content: space-between }
.signed-in a { display: flex; align-items: center; gap: .5rem; min-width: 0; color: inherit; text-decoration: none }
.count { margin-inline-start: auto; min-width: 1.4rem; padding: 0 .4rem; border-radius: 1rem; background: #f5c542; color: #3b2c00; font-size: .78rem; font-weight: 700; line-height: 1.4rem; text-align: center }
.short-form { max-width: 28rem }

/* Signing in */
.welcome { display: grid; grid-template-columns: repeat(auto-fit, minmax(min(19rem, 100%), 1fr)); gap: 3rem; place-content: center; align-items: center; max-width: 56rem; min-height: 100dvh; margin-inline: auto; padding: 1.5rem }
.welcome .logo { font-size: 1.8rem }
.welcome h1 { font-size: 2.5rem }
.welcome h1 + p { color: var(--muted-foreground); font-size: 1.15rem }
.sign-in { width: 100%; max-width: 24rem; margin-inline: auto }
.signed-out { visibility: hidden }
.sign-in-again { width: 26rem; border: 0; background: none; box-shadow: none }
.sign-in-again[open] { display: grid; gap: 1rem }
.sign-in-again > .row { order: -1 }
.sign-in-again::backdrop { background: var(--background) }
fieldset[name=code] { display: contents }
