@import "stet/look";

@palette { color: #e0b062; gray: warm }

:root {
  --font-sans: "Iowan Old Style", "Palatino Linotype", Palatino, Georgia, "Liberation Serif", serif;
  --font-heading: var(--font-sans);
  --font-size: 16px;
  --paper: #f3e9d2;
  --ink: #3a2c1e;
  --gold: #ffd27a;
  --glass: rgb(32 26 22 / 0.78);
  --hand-width: 240px;
  --lift: 0 6px 24px rgb(20 12 4 / 0.4);
}

html, body { background: #201a16 }

main {
  position: fixed;
  inset: 0;
  overflow: clip;
  color: var(--paper);
  user-select: none;
  -webkit-user-select: none;
}

.stage, .stage canvas { position: absolute; inset: 0; width: 100%; height: 100% }
.stage { cursor: grab; touch-action: none }
.stage:active { cursor: grabbing }

.stage::after {
  content: "";
  position: absolute;
  inset: 0;
  background:
    linear-gradient(rgb(16 24 36 / 0.4), transparent 16%),
    radial-gradient(ellipse at 50% 42%, transparent 55%, rgb(40 22 8 / 0.36));
}

/* It has a dark backing, since it may be in front of whitewash or mist. */
.heading { position: absolute; top: 8px; left: 10px; padding: 6px 10px; border-radius: var(--radius); background: var(--glass); pointer-events: none }
.heading h1 { margin: 0; font-size: 0.75rem; font-weight: 400; letter-spacing: 0.18em; text-transform: uppercase }
.heading p { margin: 0 }
#street { width: fit-content; font-size: 1.9rem; line-height: 1.2 }
#tally > span { display: block }
#tally .drop { white-space: nowrap }
#tally .separator { display: none }

.pad { position: absolute; right: 16px; bottom: 16px; display: grid; grid-template-columns: repeat(3, 44px); gap: 4px }
.pad button { height: 44px; padding: 0; border: 0; color: inherit; background: var(--glass); touch-action: none }
.pad button:active { color: var(--ink); background: var(--gold) }

.kit { position: absolute; right: 16px; bottom: 116px; display: flex; gap: 4px; width: 140px }
.kit button { flex: 1; height: 44px; padding: 0; border: 0; color: inherit; background: var(--glass); font-size: 1rem }
.kit .idle { opacity: 0.6 }
.kit .digging { color: var(--ink); background: var(--gold) }

.print { display: block; width: 100%; height: auto; background: #cdb994 }

.held { position: absolute; pointer-events: none; animation: raise 0.35s ease-out }
.held::before { content: ""; position: absolute; inset: -9px; border: 9px solid var(--paper); border-radius: 3px; box-shadow: var(--lift) }
.held .print { opacity: 0.6; transition: opacity 0.8s }
.held.close .print { opacity: 0.42 }
.held svg { position: absolute; inset: 0; width: 100%; height: 100% }
@keyframes raise { from { translate: -30% 50%; scale: 0.4; rotate: -6deg; opacity: 0 } }

.corner { color: #fff; filter: drop-shadow(0 0 2px #000) }
.corner.lined-up { color: #a5f5a0 }
.corner .ring { fill: none; stroke: currentColor; stroke-width: 3 }
.corner.lined-up .ring { stroke-width: 6 }
.corner line { stroke: var(--gold); stroke-width: 2 }
.corner .dot { fill: var(--gold) }
.held rect { fill: #201a16; opacity: 0.85 }
.held text { fill: #fff; font-style: italic; text-anchor: middle }

.hand { position: absolute; left: 16px; bottom: 16px; width: var(--hand-width); display: grid; grid-template-columns: 100%; gap: 12px }
.hand figure { margin: 0; padding: 9px; color: var(--ink); background: var(--paper); box-shadow: var(--lift); rotate: -1.5deg }
.hand figcaption { margin: 0; padding: 8px 3px 2px; color: inherit }
.hand h2 { margin: 0 0 2px; font-size: 1.05rem; font-style: italic; line-height: 1.25 }
.hand p { margin: 0; font-size: 0.92rem; line-height: 1.3 }
.actions { display: flex; gap: 6px }
.actions button { flex: 1; height: 44px; font-size: 1rem; white-space: nowrap }
.actions [aria-pressed="true"] { color: var(--ink); background: var(--paper) }

.album {
  position: absolute;
  inset: auto 172px 16px 272px;
  max-width: 1000px;
  margin-inline: auto;
  display: flex;
  gap: 6px;
  padding: 8px;
  overflow-x: auto;
  scrollbar-width: thin;
  border-radius: var(--radius);
  background: var(--glass);
}
.thumbnail { position: relative; flex: 1 0 54px; min-width: 0; height: auto; padding: 0; border: 2px solid var(--paper); border-radius: 2px; background: #24505c }
.thumbnail[aria-pressed="true"] { outline: 2px solid var(--gold); outline-offset: 2px }
.thumbnail svg { position: absolute; color: #cfe6ea }
.thumbnail.drowned { border-color: #456a73 }
.thumbnail.drowned .print { opacity: 0.28 }
.thumbnail.found svg { right: -4px; top: -5px; padding: 2px; border-radius: 50%; color: var(--ink); background: #a5f5a0; stroke-width: 4 }

/* The past spreads outward from the middle of the print. */
#past { mask-image: radial-gradient(circle at 50% 45%, #000 calc(var(--share) * 150% - 50%), transparent calc(var(--share) * 150%)) }
.held.matched { opacity: 0; transition: opacity 1.8s 1s }

.guide {
  position: absolute;
  top: var(--below-frame);
  inset-inline: 0;
  width: fit-content;
  max-width: calc(100% - 24px);
  margin: 24px auto 0;
  padding: 6px 16px;
  text-align: center;
  line-height: 1.3;
  border-radius: 18px;
  background: var(--glass);
  pointer-events: none;
}

.reminder { display: block; color: var(--gold) }

/* In a memory or the village as it was, main is .in-the-past, and has no hand, strip or plan. The
   buttons take the place of the hand's, and Gran's words take the strip's. */
.memory .actions { position: absolute; left: 16px; bottom: 16px; flex-wrap: wrap; width: var(--hand-width) }
.words {
  position: absolute;
  inset: auto 172px 16px calc(var(--hand-width) + 32px);
  max-width: 720px;
  margin-inline: auto;
  padding: 14px 20px;
  color: var(--ink);
  background: var(--paper);
  box-shadow: var(--lift);
  animation: appear 0.6s;
}
.words h2 { margin: 0 90px 4px 0; font-size: 1.25rem; font-style: italic }
.words p { margin: 0; font-size: 1.1rem; line-height: 1.4 }
.words button { position: absolute; top: 0; right: 0; height: 44px; border: 0; color: inherit; background: none; box-shadow: none; font-size: 0.9rem; text-decoration: underline }
.words.aside { width: fit-content; padding: 0 }
.words.aside button { position: static; text-decoration: none }
@keyframes appear { from { opacity: 0 } }

/* Her hearth is in the middle of the view, or to the right of it. */
.at-home .words.aside { margin-left: 0 }

.stroked { fill: none; stroke-linecap: round; stroke-linejoin: round }
.glint { position: absolute; inset: 0; width: 100%; height: 100%; pointer-events: none }
.halo { fill: #ffb400; opacity: 0.55; filter: blur(2px) }
.spark { fill: #fffbe0; stroke: #a86400; stroke-width: 0.7; animation: twinkle 0.9s ease-in-out infinite alternate }
.glint g:nth-child(even) > .spark { animation-direction: alternate-reverse }
@keyframes twinkle { to { scale: 0.5; rotate: 30deg } }

.plan { position: absolute; top: 64px; right: 16px; width: min(176px, 14vw, 49vh - 114px); border-radius: var(--radius); background: #e4d5b4; box-shadow: var(--lift); opacity: 0.92; pointer-events: none }
.plan .road { fill: none; stroke: #fbf5e6; stroke-width: 4; stroke-linecap: round }
.plan polygon { fill: #6b5742 }
.plan .water { fill: #24505c; opacity: 0.86 }
.plan .find { fill: #3f9140 }
.plan .you { fill: #c2362b; stroke: #fff }
.plan text { fill: var(--ink); font-size: 11.5px; font-style: italic; text-anchor: end }
.plan text.drowned { fill: #c3d9dc }
.plan text.wanted { font-weight: 700; text-decoration: underline }

.ending { position: absolute; inset: 16px 12px auto; max-width: 400px; margin-inline: auto; padding: 14px 18px; text-align: center; border-radius: var(--radius); background: var(--glass); animation: appear 1s }
.ending h2 { margin: 0; font-size: 1.5rem; font-weight: 400 }
.ending p { margin: 4px 0 8px; line-height: 1.3 }
.ending .actions { flex-wrap: wrap }
.ending .actions button { flex: auto; padding-inline: 6px }
main .ending.aside { display: flex; gap: 10px; align-items: center; width: fit-content; padding: 0 }
main .ending.aside p { margin: 0 0 0 12px }
main .ending.aside button { padding-inline: 12px }

.unearthed { width: min(440px, 100vw - 24px); max-width: none; text-align: center; color: var(--ink); background: var(--paper); border-radius: 4px }
.keepsake { border-radius: 50%; background: radial-gradient(#e9d9b6, #c9b189) }
.unearthed .keepsake { display: block; width: min(280px, 42vh); height: auto; margin: 0 auto 14px; padding: 26px; animation: surface 0.7s ease-out }
.unearthed h2 { margin: 0 0 6px; font-size: 1.6rem; font-weight: 400 }
.unearthed p { margin: 0 0 14px; color: inherit; font-size: 1.1rem; line-height: 1.4 }
.unearthed button { height: 44px; font-size: 1rem }
@keyframes surface { from { scale: 0.4; opacity: 0 } }

.tin { width: min(1080px, 100vw - 16px); max-width: none; height: calc(100dvh - 24px); max-height: none; padding: 0; display: flex; flex-direction: column; overflow: clip; color: var(--ink); background: var(--paper); border-radius: 4px }
.tin header { display: flex; gap: 14px; align-items: center; margin: 0; padding: 6px 8px 6px 18px; color: var(--paper); background: #6e2a26 }
.tin h2 { margin: 0; font-size: 1.4rem; font-weight: 400 }
.tin p { margin: 0; color: inherit; line-height: 1.35 }
.tin header button { width: 44px; height: 44px; margin-left: auto; border: 0; color: inherit; background: none }
.tin ol { display: grid; grid-template-columns: repeat(auto-fill, minmax(min(100%, 340px), 1fr)); align-content: start; gap: 0 28px; margin: 0; padding: 0 18px; overflow-y: auto; list-style: none; outline-offset: -2px }
.tin li { display: grid; gap: 8px; align-content: start; margin: 0; padding: 16px 0; border-bottom: 1px solid #d6c7a5 }
.tin li:not(.found) { gap: 2px; color: #6b5a45 }
.tin h3 { margin: 0; font-size: 1.1rem; font-style: italic }
.pair { display: grid; grid-template-columns: 1fr 1fr; gap: 14px; padding: 4px }
.pair canvas { width: 100%; min-width: 0; height: auto; background: #cdb994; box-shadow: 0 0 0 4px #fffaf0, 0 1px 4px 4px #0005 }
.kept { display: grid; grid-template-columns: 72px 1fr; gap: 12px; align-items: center }
.kept .keepsake { width: 72px; height: 72px; padding: 8px }
.kept b { display: block }
.tin li button { justify-self: start; height: 44px; margin-top: 4px; font-size: 1rem }
.tin .buried { font-style: italic; color: #6b5a45 }

.tools { position: absolute; top: 14px; right: 16px; display: flex; gap: 4px }
.tools > button { width: 40px; height: 40px; border: 0; color: inherit; background: var(--glass) }

.welcome { width: min(600px, 100vw - 24px); max-width: none; padding: 28px 30px 0; color: var(--ink); background: var(--paper); border-radius: 4px }
.welcome::backdrop { background: transparent; backdrop-filter: none }
@media (min-width: 1200px) { .welcome { margin-right: 32px } }
.welcome h2 { margin: 22px 0 10px; font-size: clamp(1.6rem, 6vw, 2.2rem); font-weight: 400; text-align: center }
.welcome p { margin: 0 0 10px; color: inherit; font-size: 1.08rem; line-height: 1.4 }
.fan { display: flex; justify-content: center }
.fan .print { width: 30%; min-width: 0; margin: 0 -8px; border: 6px solid #fffaf0; box-shadow: 0 2px 8px #0005 }
.fan :nth-child(1) { rotate: -7deg; translate: 0 8px }
.fan :nth-child(2) { z-index: 1 }
.fan :nth-child(3) { rotate: 6deg; translate: 0 8px }
.welcome kbd { color: inherit; border-color: #b8a888 }
.keys { display: grid; grid-template-columns: 1fr 1fr; gap: 28px; margin: 14px 0 18px }
.touch-help { display: none }
.welcome .actions { position: sticky; bottom: 0; margin: 0 -8px; padding: 8px 8px 20px; background: var(--paper) }
main:has(.welcome) > :is(.hand, .album, .pad, .kit, .plan, .guide, .heading, .held, .ending) { opacity: 0 }

@media (pointer: coarse) {
  .keys { display: none }
  .touch-help { display: block }
}

/* The heading wraps before it reaches the frame. */
@media (orientation: landscape) {
  .heading { box-sizing: content-box; max-width: calc(max(min(25vw, 280px), 50vw - 45vh) - 32px) }
}

/* In a small window, the print in the hand shrinks to stay clear of the frame. */
@media (orientation: landscape) and ((max-width: 1100px) or (max-height: 560px)) {
  :root { --hand-width: min(240px, 25vw - 32px) }
  :is(.hand, .memory) .actions button { padding-inline: 4px; font-size: min(0.9rem, 2vw) }
  .album { left: min(272px, 25vw) }
}

@media (orientation: landscape) and (min-height: 561px) {
  /* The ending goes between the heading and the plan, and so does the guide in the past. */
  .ending, main.in-the-past .guide { top: 16px; inset-inline: 280px clamp(120px, 100vw - 680px, 280px); margin-top: 0 }

  /* A longer guide grows upward from the strip. */
  .guide:has(.reminder) { top: auto; bottom: 96px; max-width: max(50vw - 16px, 100vw - 560px) }
}

@media (orientation: landscape) and (max-width: 1100px) and (min-height: 561px) {
  .guide { max-width: 50vw }
  .heading { left: 6px; padding-inline: 8px }
  #street { font-size: min(1.9rem, 3vw) }
}

/* A short one has no room between the frame and the strip, so the guide goes along the top. */
@media (orientation: landscape) and (max-height: 560px) {
  .heading h1, .plan, .fan { display: none }
  .heading { top: 4px; left: 6px; padding: 0 8px 3px; font-size: 0.8rem; line-height: 1.25 }
  #street { font-size: 1.3rem }
  .tools { top: 4px }
  .hand h2, .hand p, .guide, .ending p { font-size: 0.8rem }
  .hand { gap: 8px }
  .hand figure { display: flex; flex-direction: column; max-height: calc(100dvh - 150px); padding: 6px }
  .hand .print { min-height: 0; object-fit: contain; background: none }
  .hand figcaption { padding: 4px 0 0 }
  .guide { top: 4px; inset-inline: 216px 106px; margin-top: 0; max-width: none; padding: 3px 10px; border-radius: 12px }
  .album { bottom: 6px; padding: 6px }
  .words { padding: 10px 12px }
  .words h2, .words p { font-size: 0.9rem; line-height: 1.3 }
  .ending { inset: 4px 164px auto 216px; padding: 8px 10px }
  .ending h2 { font-size: 1.1rem }
  .ending .actions button { padding-inline: 2px; font-size: 0.8rem }
  .unearthed { width: min(560px, 100vw - 24px); display: flex; gap: 20px; align-items: center; text-align: left }
  .unearthed .keepsake { flex: none; width: min(220px, 62vh); margin: 0 }
}

/* A very short one has room for the picture beside its note, but not above it. */
@media (max-height: 360px) and (min-aspect-ratio: 5 / 2) {
  :root { --card-width: min(300px, 50vw - 45vh - 36px) }
  .hand figure { display: grid; grid-template-columns: 42% 1fr; gap: 8px; align-items: center; width: var(--card-width); rotate: none }
  .hand figcaption { padding: 0 }
  .ending { left: calc(var(--card-width) + 24px) }
}

/* An upright window has its panels below the frame, and two columns of buttons beside the pad. */
@media (orientation: portrait) {
  :root { --hand-width: min(150px, 50vw - 85px) }
  .heading { inset: 0 0 auto; padding: 4px 0 4px 14px; border-radius: 0; font-size: min(0.9rem, 3.6vw); line-height: 1.25 }
  .heading h1 { margin-bottom: -6px; font-size: min(0.75rem, 3.2vw) }
  #street { font-size: 1.5rem; line-height: 40px }
  #tally > :is(span, .separator) { display: inline }
  .tools { top: 4px; right: 10px }
  .plan { display: none }
  .guide { margin-top: 16px; font-size: 0.9rem }
  .album { inset: auto 0 0; border-radius: 0 }
  .pad { right: 10px; bottom: 66px }
  .kit { left: calc(var(--hand-width) + 14px); bottom: 66px; display: grid; width: var(--hand-width) }
  .hand { left: 10px; bottom: 66px; width: min(100% - 20px, 420px); gap: 8px; pointer-events: none }
  .hand figure { display: grid; grid-template-columns: 38% 1fr; gap: 8px; align-items: center; padding: 6px; rotate: none }
  .hand figcaption { padding: 0 }
  .hand h2 { font-size: 0.98rem }
  :is(.hand, .memory) .actions { display: grid; gap: 4px; width: var(--hand-width); pointer-events: auto }
  :is(.hand, .memory) .actions button, .kit button { min-width: 0; padding-inline: 2px; font-size: min(1rem, 4.4vw); line-height: 1.1; white-space: normal }
  .thumbnail { max-width: 62px }
  .memory .actions { left: 10px; bottom: 10px }
  main.in-the-past :is(.pad, .kit) { bottom: 10px }
  .words { inset: auto 10px 110px; padding: 10px 12px }
  .words h2, .words p { font-size: 1rem; line-height: 1.3 }

  /* These go under the heading, where there's room for more lines. */
  .ending, .guide:has(.reminder), main.in-the-past .guide { top: 84px; margin-top: 0 }
}

/* A short one has room below the frame for the guide or the hand, but not for both. */
@media (orientation: portrait) and (max-height: 740px) {
  .heading h1, main:has(.held) .hand figure { display: none }
  .ending, main:not(:has(.held)) .guide { top: 68px; margin-top: 0 }
  .ending { padding: 8px 10px }
  .ending h2 { font-size: 1.2rem }
  .ending p { font-size: 0.85rem }
  .ending .actions button { padding-inline: 2px; font-size: 0.85rem }
}

@media (prefers-reduced-motion: reduce) {
  .held, .spark, .unearthed .keepsake { animation: none }
}

@media (max-width: 900px) {
  .corner .ring, .corner line { stroke-width: 5 }
}
