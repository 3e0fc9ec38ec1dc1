@import "stet/look";

@palette { color: #4b3fc4; gray: warm }

/* Everywhere in the app, amber is what someone did alone, and indigo is what their team did. */
:root {
  --radius: 0.7rem;
  --font-size: 16px;
  --font-heading: "Iowan Old Style", Charter, Georgia, "Liberation Serif", serif;
  --alone: light-dark(#d9820b, #f2ad4b);
  --alone-text: light-dark(#8f4f00, #f6c276);
  --alone-wash: color-mix(in srgb, var(--alone) 14%, var(--card));
  --together: light-dark(#4b3fc4, #a59dff);
  --together-wash: color-mix(in srgb, var(--together) 10%, var(--card));
  --right: light-dark(#187a48, #5fd398);
  --right-wash: color-mix(in srgb, var(--right) 11%, var(--card));
  --wrong: light-dark(#b5372f, #ff948b);
  --wrong-wash: color-mix(in srgb, var(--wrong) 8%, var(--card));
}

.shell > main.flow { max-width: 70rem }
h1 { font-size: 2.1rem }
h2 { font-size: 1.4rem }
h3 { font-size: 1.2rem }
h1, h2, h3 { font-family: var(--font-heading); overflow-wrap: anywhere }

.brand { display: flex; align-items: center; gap: 0.4rem; color: inherit; font: 700 1.2rem var(--font-heading); text-decoration: none }
.brand svg { width: 2.6rem; height: 1.4rem; padding: 0; border-radius: 0; background: none }
.brand .alone { fill: var(--alone) }
.brand .together { fill: var(--together) }

.tiles { display: grid; grid-template-columns: repeat(auto-fill, minmax(min(19rem, 100%), 1fr)); gap: 1rem; padding: 0; list-style: none }
.tiles > li { display: grid; margin: 0 }

.signed-out { visibility: hidden }
.sign-in { width: 100%; max-width: 24rem; margin-inline: auto }
.sign-in-again { width: 26rem; border: 0; background: none; box-shadow: none }
.sign-in-again[open] { display: grid; gap: 1rem }
.sign-in-again > .row { order: -1 }
.sign-in-again::backdrop { background: var(--background) }
fieldset[name=code] { display: contents }

.back { display: inline-flex; align-items: center; gap: 0.35rem; width: fit-content; margin-bottom: -1rem; color: var(--muted-foreground); text-decoration: none }
.back:hover { color: var(--primary-text) }

/* A quiz's five tabs fit a phone, and wrap if its text is enlarged. */
@media (max-width: 26rem) {
  .quiz-tabs { flex-wrap: wrap; justify-content: space-between; column-gap: 0.4rem }
}

.stack > :not(dialog), .quiz-rows h3 { margin-block: 0 }
.stack.roomy { gap: 1.75rem }
.prompt { font-family: var(--font-sans); font-weight: 600; line-height: 1.35; text-wrap: wrap }
.prompt.numbered { display: flex; gap: 0.3em }
.prompt.numbered > :first-child { flex: none }

/* A teacher's lines, spaces and tabs are drawn as written. A dialog may quote a question. */
.prompt, .explanation, dialog.confirm p { white-space: pre-wrap; overflow-wrap: anywhere }

/* The link in each row covers all of it. */
.quiz-rows { display: grid; gap: 0.5rem; padding: 0 }
.quiz-rows > li { position: relative; display: flex; flex-wrap: wrap; align-items: center; gap: 0.4rem 0.75rem; margin: 0; padding: 0.85rem 1.1rem; border: 1px solid var(--border); border-radius: var(--radius); background: var(--card) }
.quiz-rows > li:has(a):hover { background: var(--together-wash) }
.quiz-rows > li > div { flex: 1 1 11rem }
.quiz-rows small { color: var(--muted-foreground) }
.quiz-rows a { color: inherit; text-decoration: none }
.quiz-rows a::after { content: ""; position: absolute; inset: 0 }

/* A question looks the same alone and together, apart from its color. */
.question, .dock { --tone: var(--together); --wash: var(--together-wash) }
.question.alone, .dock.alone { --tone: var(--alone-text); --wash: var(--alone-wash) }
.question { display: grid; gap: 0.5rem; scroll-margin-block: 5rem }
.question > * { margin: 0 }
.question small { color: var(--muted-foreground) }
.question .prompt { margin-bottom: 0.5rem; font-size: 1.2rem }

.choice { position: relative; display: flex; align-items: center; gap: 0.75rem; width: 100%; min-height: 3.1rem; padding: 0.5rem 0.75rem; border: 1.5px solid var(--border); border-radius: var(--radius); font-weight: 400; overflow-wrap: anywhere }
.choice > span { flex: 1 }
.choice > input { position: absolute; inset: 0; width: 100%; height: 100%; margin: 0; opacity: 0; cursor: pointer }
label.choice:hover { border-color: var(--tone) }
.choice:has(:checked) { border-color: var(--tone); background: var(--wash) }
.choice:has(:focus-visible) { outline: 2px solid var(--ring); outline-offset: 2px }
.letter { display: grid; flex: none; place-items: center; width: 1.9rem; height: 1.9rem; border-radius: 50%; background: var(--muted); font-size: 0.9rem }
.choice:has(:checked) .letter { background: var(--tone); color: var(--card) }

.dock { position: sticky; bottom: 0.75rem; z-index: 1; display: flex; align-items: center; gap: 1rem; min-height: 3.4rem; padding: 0.6rem 1rem; border: 1px solid var(--border); border-radius: var(--radius); background: var(--card); box-shadow: 0 6px 24px rgb(0 0 0 / 0.16); white-space: nowrap }
.dock progress { flex: 1; min-width: 0 }

.stats { grid-template-columns: repeat(3, minmax(0, 1fr)); gap: min(1rem, 2vw) }
.stats dd { font-size: clamp(1.3rem, 5vw, 2.1rem) }
.stats > div { display: flex; flex-direction: column; justify-content: space-between; padding: min(1rem, 2.5vw); overflow-wrap: anywhere; border: 1px solid var(--border); border-radius: var(--radius); background: var(--card) }
.stats .alone dd:first-of-type { color: var(--alone-text) }
.stats .together dd:first-of-type { color: var(--together) }
