@import "stet/look";

/* A front-door green, on warm paper. */
@palette { color: #2f6b4f; gray: warm }

:root {
  --font-size: 16px;
  --font-heading: "Iowan Old Style", "Palatino Linotype", Charter, Georgia, serif;
  --radius: 10px;
  --unseen: light-dark(#b5401d, #f79a78);
  --thin: light-dark(#8a5a00, #edc266);
  --pledge: light-dark(#1d5ba6, #8dbbf2);
}

/* Residents' screens are for reading without glasses. */
:root:has(.large-print) { --font-size: 19px; --spacing: 4.5px }

.shell .brand { font-size: 1.05rem; white-space: nowrap }
.shell > header button { padding-inline: 0.4rem; font-size: 0.95rem }

/* On a tablet, the links need the room that the app's name takes. */
@media (40rem <= width < 72rem) {
  .shell > header:has(nav) .brand span { display: none }
  .shell > header nav a { padding-inline: 0.45rem; font-size: 0.9rem }
}

.pair { display: grid; gap: 1rem; grid-template-columns: repeat(auto-fit, minmax(9rem, 1fr)) }
.form-dialog { width: 34rem; white-space: normal; text-align: start }
.form-dialog > h2 { margin-bottom: 1rem }
input.short { width: 6rem }
a:has(> .avatar) { text-decoration: none }

main { overflow-wrap: anywhere }
main.flow section { border-top: 1px solid var(--border) }
main.flow section > h2 { color: var(--primary-text); font: 700 1.35rem var(--font-heading) }
main.narrow > form { max-width: none }
.card.row > p { margin: 0 }
:is(.worrying, .pledges) li { flex-wrap: wrap }
:is(.worrying, .pledges) li > div { flex: 1 1 14rem }
.list small { white-space: normal }
.list:empty, .cards:empty { display: none }
.badges { display: inline-flex; flex-wrap: wrap; gap: 0.25rem; vertical-align: middle }

.badges:empty { display: none }
.badge.pledged { background: color-mix(in srgb, var(--pledge) 14%, transparent); color: var(--pledge) }

a.name { color: inherit; font-weight: 600; text-decoration: none }
a.name:hover { text-decoration: underline }
.person { display: flex; align-items: center; gap: 0.75rem }
.person h3 { font-size: 1.15rem }

.cards { display: grid; gap: 1rem; grid-template-columns: repeat(auto-fill, minmax(min(19rem, 100%), 1fr)) }
.cards > .card { display: flex; flex-direction: column; gap: 0.6rem }
.cards > .card > :not(dialog), .person h3 { margin: 0 }
.cards > .card > button:last-of-type { width: 100%; margin-top: auto }
.request { border-color: var(--primary); background: color-mix(in srgb, var(--primary) 7%, var(--card)) }
.request > .list { flex-basis: 100% }

.gap { --tone: var(--unseen) }
.thin { --tone: var(--thin); border-style: dashed }
.gap, .thin { border-color: color-mix(in srgb, var(--tone) 40%, var(--border)) }
:is(.gap, .thin).begun { background: color-mix(in srgb, var(--tone) 6%, var(--card)) }
:is(.gap, .thin) .when { color: var(--tone); font-weight: 600 }
:is(.gap, .thin) .end { flex: none }

.facts { display: grid; gap: 0.6rem; padding: 0; list-style: none }
.facts li { display: flex; gap: 0.6rem }
.facts svg { flex: none; margin-top: 0.2em; color: var(--muted-foreground) }

/* Radio buttons that are easy to hit on a doorstep. */
.choices { display: grid; gap: 0.4rem; padding: 0; border: 0 }
.choices label {
  display: flex;
  align-items: center;
  gap: 0.7rem;
  width: auto;
  padding: 0.55rem 0.8rem;
  border: 1px solid var(--border);
  border-radius: var(--radius);
}
.choices label:has(:checked) { border-color: var(--primary); background: var(--accent) }

/* The days of a plan */
.planned { display: grid; gap: 0.4rem; min-width: 0; padding: 0; border: 0 }
.planned-day { display: grid; grid-template-columns: 2.2rem minmax(0, 1fr) minmax(0, 1fr) auto; gap: 0.4rem; align-items: baseline }
.planned-day :is(input, select) { width: 100% }
.planned-day > button { align-self: start }
.planned .link { white-space: normal; text-align: start }

@media (width < 32rem) {
  .planned { gap: 0.9rem }
  .planned-day { grid-template-columns: 2.2rem minmax(0, 1fr) auto }
  .planned-day > .visitor { grid-area: 2 / 2 }
}

/* Signing in */
.welcome {
  display: grid;
  grid-template-columns: repeat(auto-fit, minmax(min(20rem, 100%), 1fr));
  gap: 3rem;
  align-content: center;
  align-items: center;
  max-width: 60rem;
  min-height: 100dvh;
  margin-inline: auto;
  padding: 2rem 1.25rem;
}
.welcome h1 { font-size: 2.6rem; line-height: 1.1 }
.welcome .emblem { width: 3.5rem; height: 3.5rem; color: var(--primary-text) }
.welcome .lead { font-size: 1.2rem }
.welcome dl { display: block }
.welcome dt { margin-top: 0.75rem; color: var(--foreground); font-weight: 600 }
.welcome dd { margin: 0; color: var(--muted-foreground) }
.sign-in { width: 100%; max-width: 24rem; margin-inline: auto }
.signed-out { visibility: hidden }
.sign-in-again { width: 26rem; border: 0; background: none; box-shadow: none }
.sign-in-again[open] { display: grid; gap: 1rem }
.sign-in-again > .row { order: -1 }
.sign-in-again::backdrop { background: var(--background) }
fieldset[name=code] { display: contents }
