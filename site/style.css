@import "stet/look";

/* The colors are an airport's signs: yellow on near-black. */
@palette { color: #f5c400; gray: cool; buttons: ink }

:root {
  --font-size: 15px;
  --radius: 8px;
  --signal: #ffd21f;
  --tarmac: #15181e;
}

h1 { font-weight: 750; letter-spacing: -.02em }

.shell > header { background: var(--tarmac); color: var(--foreground); border-bottom: 3px solid var(--signal) }
.shell > header .brand > svg { background: var(--signal); color: var(--tarmac) }
.account-link { color: inherit; text-decoration: none; flex-wrap: nowrap }
.person { display: inline-flex; align-items: center; gap: .6rem; font-weight: 550 }

.sign-in { width: 100%; max-width: 24rem; margin-inline: auto }
.signed-out { visibility: hidden }
.sign-in-again { width: 26rem; border: 0; background: none; box-shadow: none }
.sign-in-again[open] { display: grid; gap: 1rem }
.sign-in-again > .row { order: -1 }
.sign-in-again::backdrop { background: var(--background) }
fieldset[name=code] { display: contents }
