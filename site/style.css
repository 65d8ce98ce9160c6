@import "stet/look";

@palette { color: #e0b062; gray: warm }

:root {
  --font-sans: "Iowan Old Style", "Palatino Linotype", Palatino, Georgia, "Liberation Serif", serif;
  --font-heading: var(--font-sans);
  --font-size: 16px;
  --paper: #f3e9d2;
  --ink: #3a2c1e;
  --gold: #ffd27a;
  --glass: rgb(32 26 22 / 0.78);
  --lift: 0 6px 24px rgb(20 12 4 / 0.4);
}

main {
  position: fixed;
  inset: 0;
  overflow: clip;
  color: var(--paper);
  background: #201a16;
  user-select: none;
  -webkit-user-select: none;
}

.stage, .stage canvas { position: absolute; inset: 0; width: 100%; height: 100% }
.stage { cursor: grab; touch-action: none }
.stage:active { cursor: grabbing }

.stage::after {
  content: "";
  position: absolute;
  inset: 0;
  background:
    linear-gradient(rgb(16 24 36 / 0.4), transparent 16%),
    radial-gradient(ellipse at 50% 42%, transparent 55%, rgb(40 22 8 / 0.36));
}

.heading { position: absolute; top: 14px; left: 20px; pointer-events: none; text-shadow: 0 1px 6px #0008 }
.heading h1 { margin: 0; font-size: 0.75rem; font-weight: 400; letter-spacing: 0.18em; text-transform: uppercase }
.heading p { margin: 0 }
#street { font-size: 1.9rem; line-height: 1.2 }

.pad { position: absolute; right: 16px; bottom: 16px; display: grid; grid-template-columns: repeat(3, 44px); gap: 4px }
.pad button { height: 44px; padding: 0; border: 0; color: inherit; background: var(--glass); touch-action: none }
.pad button:active { color: var(--ink); background: var(--gold) }
