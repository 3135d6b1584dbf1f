@import "stet/look";

/* The colors are an airport's signs: yellow on near-black. */
@palette { color: #f5c400; gray: cool; buttons: ink }

:root {
  --font-size: 15px;
  --radius: 8px;
  --signal: #ffd21f;
  --tarmac: #15181e;
}

h1 { font-weight: 750; letter-spacing: -.02em; overflow-wrap: anywhere }
.headline { font-size: 1.4rem }

.shell > header { background: var(--tarmac); color: var(--foreground); border-bottom: 3px solid var(--signal) }
.shell > header .brand > svg { background: var(--signal); color: var(--tarmac) }
.shell > header .brand { flex: none }
.account-link { min-width: 0; color: inherit; text-decoration: none; flex-wrap: nowrap }
.account-link .wide-only { overflow: hidden; text-overflow: ellipsis; white-space: nowrap }
.person { display: inline-flex; align-items: center; gap: .6rem; font-weight: 550 }
.person > .name { overflow-wrap: anywhere }
.person small { display: block; font-weight: 400 }

.screen { display: grid; grid-template-columns: minmax(0, 1fr); gap: 1.75rem }
.screen > section { padding-top: 0; border-top: 0 }
.screen .stack > *, .pair > * { margin-block: 0 }
.pair { display: grid; gap: 1rem; grid-template-columns: repeat(auto-fit, minmax(min(19rem, 100%), 1fr)) }
.typed { white-space: pre-line; overflow-wrap: anywhere }

/* The look cuts a list's small print off after one line, even in a dialog that a row has opened. */
.list small { overflow: visible; white-space: normal }

/* A field's message may quote a long word, and its buttons stay together underneath. */
.field-error { overflow-wrap: anywhere }
.field-error > span { display: block; margin-bottom: .3rem }

/* A team's name can be long, and a handler's six tabs have to fit on a phone. */
.screen .button.names-team { height: auto; max-width: 100%; white-space: normal; overflow-wrap: anywhere }
@media (max-width: 30rem) { .flow [role=tablist] { gap: .75rem } }

/* Each pattern keeps its colors on every screen, and is always named beside them. */
.pattern-old { --ink: light-dark(#1d56b8, #8fb8ff); --tint: light-dark(#e4edfd, #1a2b4a) }
.pattern-new { --ink: light-dark(#b4420a, #ffab70); --tint: light-dark(#ffebdc, #43260f) }
.pattern-tag {
  display: inline-block; flex: none; min-width: 2.9rem; padding: .15rem .4rem; border-radius: 4px;
  background: var(--ink); color: var(--card);
  font-size: .72rem; font-weight: 750; letter-spacing: .06em; text-align: center; text-transform: uppercase;
}
.tagged { display: flex; align-items: center; gap: .6rem }
.tagged > * { margin: 0 }
.edged { --gap: .6rem; border-top: 4px solid var(--ink) }

/* A radio button or a checkbox whose whole label is a target. */
.choice {
  position: relative; display: flex; align-items: center; gap: .5rem; width: auto; padding: .5rem .75rem;
  border: 1px solid var(--input); border-radius: var(--radius); cursor: pointer;
}
.choice input { margin: 0 }
.choice:has(:focus-visible) { outline: 2px solid var(--ring); outline-offset: 2px }

.sign-in { width: 100%; max-width: 24rem; margin-inline: auto }
.sign-in-again { width: 26rem; border: 0; background: none; box-shadow: none }
.sign-in-again[open] { display: grid; gap: 1rem }
.sign-in-again > .row { order: -1 }
.sign-in-again::backdrop { background: var(--background) }
fieldset[name=code] { display: contents }

/* A modal dialog doesn't inherit its parent's visibility, so each element is hidden by itself. */
.signed-out, .signed-out * { visibility: hidden !important }

/* A hidden form's messages move to the notices, over the sign-in form, and may quote a note. */
.sign-in-again #notices, .signed-out ~ #notices { display: none !important }
