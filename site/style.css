@import "stet/look";

@palette { color: #6a6fd6 }

:root {
  --night: #131433;
  --paper: #f8eed3;
  --gold: #ffcf5c;
  --pip: #ff8f78;
  --bruno: #62d6cb;
  --alarm: #ff5d6c;
  --shut: #b3283c;
  --open: #8fe08a;
  --faint: #b4b6e2;
  --panel: #1f2149;
  --edge: #43477f;

  --background: var(--night);
  --foreground: var(--paper);
  --card: var(--panel);
  --popover: var(--panel);
  --border: var(--edge);
  --muted-foreground: var(--faint);
  --ring: var(--gold);
  --radius: 10px;
  --font-size: 17px;
  --font-heading: "Iowan Old Style", "Palatino Linotype", Palatino, Georgia, "Liberation Serif", serif;
  --font-sans: var(--font-heading);
}

:is(button, .button):not(.primary, .ghost, .link) { background: var(--panel); border-color: var(--edge); color: var(--paper) }
:is(button, .button):not(.primary, .link, :disabled):hover { background: #30336a }
:is(button, .button).primary { background: var(--gold); color: var(--night); font-weight: 700 }

/* The width follows the window's height, so that both pictures fit without scrolling. The words and
   buttons above and below them take 13.5rem. Side by side, the castle and the chart are 1.14 + 1 times
   as wide as they're tall, which comes to about 2.22 with the gap and the padding. */
.book { max-width: max(56rem, (100dvh - 13.5rem) * 2.22); margin: auto; padding: 0 1rem 0.5rem }

.masthead { display: flex; align-items: center; gap: 0.25rem; min-height: 3.2rem; border-bottom: 1px solid var(--edge) }
.masthead h1 { margin: 0 auto 0 0; font-size: 1.45rem; font-style: italic; color: var(--gold); white-space: nowrap }

/* Each screen is laid out like an open book, with the castle on the left and its chart on the right.
   The castle's picture is 1240 by 1088 (scene/skyline.stet), so at 1.14fr it's as tall as the chart. */
.spread {
  display: grid;
  grid-template:
    "heading figures"
    "picture square"
    "caption tools" / minmax(0, 1.14fr) minmax(0, 1fr);
  gap: 0.7rem 1.25rem;
  padding-top: 0.8rem;
  outline: none;
}

.heading { grid-area: heading }
.heading h2 { margin: 0; font-size: 1.6rem }
.heading small { margin-right: 0.3em; font-size: 0.8rem; letter-spacing: 0.12em; text-transform: uppercase; color: var(--gold) }
.heading p { margin: 0; font-style: italic; color: var(--faint) }
.heading :is(a, .link) { font: inherit; color: var(--gold); text-decoration: underline }

.figures { --margin: 3.5%; grid-area: figures; container: figures / inline-size; display: flex; gap: 1rem; align-items: center; padding-inline: var(--margin) }

/* The locks' reading hangs over 8rem of padding, so gauge.css asks only about the room for the others. */
.figures:has(.locks) { padding-right: calc(var(--margin) + 8rem) }
.figures .locks { margin-right: -8rem }

.picture { grid-area: picture; position: relative }
.scene { position: relative; overflow: hidden; border-radius: 14px; user-select: none; -webkit-user-select: none }
.scene > svg { display: block; width: 100% }
.cast { position: absolute; inset: 0; will-change: transform }
.by-lantern { --zenith: #12143f; --horizon: #4d3f7c; --cloud: #35356f; --moon: 0.55; --moon-cover: 1; --candle: 1; --gloom: brightness(0.82) }
.by-dark { --zenith: #06061a; --horizon: #23234f; --cloud: #17183c; --moon: 0; --moon-cover: 1; --gloom: brightness(0.66) saturate(0.7) }
.square { grid-area: square }
.caption { grid-area: caption; min-height: 2.7em; margin: 0; line-height: 1.35; text-align: center; text-wrap: balance }
.tools { grid-area: tools; display: flex; flex-wrap: wrap; gap: 0.5rem; justify-content: center; align-content: start }

@media (orientation: landscape) and (max-height: 740px), (760px < width < 1100px) {
  :root { font-size: 87.5%; --font-size: 15px }
}

/* A phone, upright or on its side. No rule in here overrides another, but for a climb's own grid. */
@media (max-width: 760px) and (orientation: portrait), (max-height: 500px) and (orientation: landscape) {
  /* Either way up, a climb fills the window. The chart's size depends only on the window's, and the
     castle takes the room that's left, so new words never move the chart under a finger. */
  .climb { --room: max(100svh - 2.8rem, var(--least-room)); max-width: none; padding: 0 0.4rem }
  .climb .masthead { height: 2.8rem; min-height: 0 }
  .climb .spread { position: relative; height: var(--room); gap: 0.2rem 0.6rem; padding-block: 0.2rem }
  .climb .heading h2 { font-size: 1.15rem; line-height: 1.15 }
  .climb .heading p { position: absolute; inset: 100% 0 auto; padding-block: 0.4rem 0.8rem; text-align: center }
  .climb .square { width: var(--chart); place-self: center }
  .climb .caption { min-height: 3.45em; align-content: center; font-size: max(13px, 0.8rem); line-height: 1.15 }
  .climb .figures:has(.locks) { gap: 0.4rem }
  .climb .figures p { margin-top: 0.1rem; font-size: max(13px, 0.8rem); line-height: 1.1 }
  .climb .ending svg { display: none }

  /* The castle is 113.97% as wide as it's tall. That's rounded down, so that it never overflows. */
  .climb .picture { container-type: size }
  .climb .scene { width: min(100cqw, 113.9cqh); margin: auto; border-radius: 10px }

  /* Upright, or too narrow for more however it's held, there's one column and a small title. */
  @media (orientation: portrait), (max-width: 500px) {
    .masthead h1 { font-size: 1.15rem; line-height: 1.05; white-space: normal }
    .spread { grid-template: "heading" "picture" "caption" "square" "figures" "tools" / minmax(0, 1fr) }
  }

  /* Upright, every screen is tightened. */
  @media (orientation: portrait) {
    .book :is(button, .button):not(.link, .icon) { padding-inline: 0.55rem; font-size: 0.9rem }
    .masthead { gap: 0 }
    .heading p { font-size: 0.85rem; line-height: 1.25 }
    .figures { --margin: 0px }
    .tools { gap: 0.3rem }
    .tools svg { display: none }

    .book:not(.climb) { padding-inline: 0.6rem }
    .book:not(.climb) .masthead { min-height: 2.7rem }
    .book:not(.climb) .spread { gap: 0.3rem; padding-top: 0.3rem }
    .book:not(.climb) .heading h2 { font-size: 1.15rem }

    /* The words and buttons take about 10rem, and the two pictures share the rest. The chart's 0.635
       of it keeps the square over 240 px wide at 375×667, with a little to spare. */
    .climb { --least-room: 31rem; --chart: min(100%, (var(--room) - 10rem) * 0.635) }

    /* The readings are below the chart, so their height is fixed. */
    .climb .spread { grid-template-rows: auto minmax(0, 1fr) auto auto 3rem auto }
  }

  /* On its side, only a climb is tightened. */
  @media (orientation: landscape) {
    .climb { --least-room: 19rem; --chart: min(var(--room) - 0.4rem, 48vw) }
    .climb :is(.tools, .ending) :is(button, .button) { padding-inline: 0.55rem; font-size: 0.9rem }
    .climb .figures { --margin: 0px }
    .climb .tools { gap: 0.3rem }
    .climb .tools svg { display: none }

    /* The chart has a column to itself, however narrow the window is. */
    .climb .spread {
      grid-template:
        "heading square"
        "picture square" minmax(0, 1fr)
        "caption square"
        "figures square"
        "tools square" / minmax(0, 1fr) auto;
    }
  }
}

@media (prefers-reduced-motion: reduce) {
  * { animation: none !important; transition: none !important }
}
