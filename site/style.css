@import "stet/look";

@palette { color: #f2a541 }

:root {
  --font-heading: "Iowan Old Style", "Palatino Linotype", Palatino, Georgia, serif;
  --radius: 10px;
  --cream: #f6edd9;
  --gold: #ffd27a;
  --ink: #33261c;
  --smoke: rgb(10 22 32 / 0.74);
}

main { position: fixed; inset: 0; overflow: hidden; background: #101e30; outline: none }
.scene { display: block; width: 100%; height: 100%; touch-action: none; user-select: none }
main :is(h1, h2, p) { margin: 0 }

.eyebrow { font-size: 0.8rem; letter-spacing: 0.16em; text-transform: uppercase; opacity: 0.8 }

/* The title. `covered` in stage.stet keeps the tank clear of it. */
.title {
  position: absolute;
  inset: 0 auto 0 0;
  width: 35%;
  padding-left: 4vw;
  background: linear-gradient(to right, #0c1826 10%, #0c1826cc 55%, transparent);
  display: grid;
  align-content: center;
  gap: min(1.25rem, 2vh);
  color: var(--cream);

  h1 { font-size: clamp(2rem, min(5.2vw, 11vh), 6rem); font-weight: 500; line-height: 1 }
  em { display: block; color: var(--gold) }
  h1 + p { max-width: 23em; font-size: clamp(0.9rem, 1.35vw, 1.25rem); line-height: 1.5 }
  button { min-height: 2.75rem; font-size: 1rem }
}

@media (orientation: portrait) {
  .title {
    inset: 0 0 auto;
    width: auto;
    min-height: 50%;
    padding: 0.5rem 7vw;
    background: linear-gradient(#0c1826, #0c1826cc 75%, transparent);

    h1 { font-size: min(14vw, 7vh) }
    h1 + p { font-size: clamp(0.9rem, 2vh, 1.25rem) }
  }
}

@media (height <= 340px) and (orientation: landscape) {
  .title h1 + p { line-height: 1.25 }
}

/* What's laid over the walk. Only the buttons take presses, so that the rest can be steered through.
   The prompt, the news, the tools and the notices each go where the window's layout says, below. */
.checklist, .whereabouts, .prompt, .cricket-news {
  position: absolute;
  padding: 0.55rem 0.9rem;
  border-radius: 14px;
  background: var(--smoke);
  color: var(--cream);
  pointer-events: none;
  user-select: none;
}

.checklist {
  top: 1rem;
  left: 1rem;
  max-width: var(--checklist-width);

  h2, p { font-size: 1.15rem; font-weight: 500; line-height: 1.25 }
  button { display: none }
  ul { display: grid; gap: 0.35rem; margin: 0.4rem 0 0.2rem; padding: 0 }
  li { display: flex; gap: 0.55rem; line-height: 1.25 }
  svg { margin-top: 0.1rem; color: var(--gold) }
  small { display: block; color: inherit; opacity: 0.75 }
  .found, .found svg { color: #a5e58c }
}

.whereabouts { top: 1rem; right: 1rem; font: italic 1.15rem var(--font-heading) }

/* The first prompt is centered in its room, and goes if that's too small for its words. */
.prompt-room { position: absolute; inset: var(--prompt-at); container-type: size; pointer-events: none }

.prompt {
  inset-inline: 0;
  width: fit-content;
  margin-inline: auto;
  font-size: 1rem;

  @container (width < 11rem) or (height < 5.5rem) { display: none }
}

/* Its dot has the color that picture/insect.stet gives a cricket's rim. */
.cricket-news {
  inset: var(--news-at);
  translate: -50%;
  width: max-content;
  font-size: 1rem;

  &::before { content: ""; display: inline-block; width: 0.7em; height: 0.7em; margin-right: 0.5em; border-radius: 50%; background: var(--mood) }
  &.feeding { --mood: #d8f7b8 }
  &.about_to_look_up { --mood: #ffc531 }
  &.watching { --mood: #ff5d4a }
}

.tools {
  position: absolute;
  inset: var(--tools-at);
  display: grid;
  gap: 0.35rem;
  touch-action: none;

  button { justify-content: start; border: 0; background: var(--smoke); color: var(--cream) }
  button:hover { background: #1d3a4a }
  button:is([aria-pressed="true"], .lit) { background: var(--gold); color: var(--ink) }
  button:disabled { background: var(--smoke); color: rgb(246 237 217 / 0.4); opacity: 1 }

  /* Where they stand in a row or in two columns, each name goes under its icon. */
  @media (width <= 700px) and (orientation: portrait), (height <= 380px) and (orientation: landscape) {
    gap: 0.25rem;

    button { flex-direction: column; gap: 0.2rem; height: auto; padding: 0.5rem 0.2rem; font-size: 0.72rem }
  }
}

/* She's steered through a notice, and only its × takes a press. */
.toasts { --toasts-inset: var(--notices-at) }
.toasts, .toast { pointer-events: none }
.toast button { pointer-events: auto }

/* A small screen is any but the large layout's. There the checklist folds, and a button covers it. */
@media (width <= 700px), (height <= 500px) {
  .checklist {
    --clues-label-width: 2.9rem;
    top: 0.5rem;
    left: 0.5rem;
    pointer-events: auto;

    h2, p { font-size: 0.95rem }
    small { font-size: 0.8rem }

    button {
      position: absolute;
      inset: 0;
      z-index: 1;
      display: flex;
      align-items: end;
      justify-content: end;
      gap: 0;
      padding: 0.7rem 0.4rem;
      border: 1px solid var(--gold);
      border-radius: inherit;
      background: none;
      color: var(--gold);
      font-size: 0.75rem;
      line-height: 1rem;
    }

    &:not(.open) ul { display: flex; gap: 0.1rem; margin-right: var(--clues-label-width) }
    &:not(.open) li div { position: absolute; clip-path: inset(50%) }
    &.open { width: var(--open-checklist-width); max-height: calc(100% - 1rem); overflow-y: auto }
    &.open button { align-items: start; outline-offset: -3px }
  }

  /* Her whereabouts have the room that's left beside it, if there's any. */
  .whereabouts {
    top: 0.5rem;
    right: 0.5rem;
    max-width: calc(100% - var(--beside-folded-checklist) - 0.5rem);
    font-size: 0.95rem;

    main:has(.checklist.open) & {
      max-width: calc(100% - var(--beside-open-checklist) - 0.5rem);

      @media (width <= 380px) { display: none }
    }
  }

  main:has(.checklist.open, .toasts [data-kind]) .prompt { display: none }
}

/* The room that things take. A length that's beside, below or above a thing is measured from the
   window's edge, and is just clear of it. */
main {
  --checklist-width: 16.5rem;
  --open-checklist-width: 15rem;
  --beside-checklist: calc(var(--checklist-width) + 1.5rem);
  --beside-open-checklist: calc(var(--open-checklist-width) + 1rem);
  --beside-folded-checklist: 11.5rem;
  --below-folded-checklist: 6rem;
  --below-whereabouts: 3rem;
  --beside-tools: 10rem;
  --above-row-of-tools: 4.75rem;
  --news-height: 3rem;
  --widest-prompt: 34rem;
  --narrowest-prompt: 14.5rem;
  --narrowest-notice: 9rem;

  /* These are shared by more than one layout. */
  --prompt-top: max(44%, var(--below-folded-checklist) + 1rem);
  --bottom-middle: auto auto 1rem 50%;
  --bottom-right: auto 1rem 1rem auto;
  --under-whereabouts: calc(var(--below-whereabouts) + 1rem) 1rem auto auto;
  --under-folded-checklist: var(--below-folded-checklist) auto auto 0;

  /* It stays clear of the tools, and gives up being centered before it gets too narrow. */
  --prompt-right: calc(var(--beside-tools) + 0.5rem);
  --left-of-tools: var(--prompt-top) var(--prompt-right) 0
    clamp(0.5rem, 100% - var(--prompt-right) - var(--narrowest-prompt), var(--prompt-right));
}

/* The layouts. Every window has just one of these four, and each places the same four things. */

/* Large. */
@media (width > 700px) and (height > 500px) {
  main {
    --centered: calc(50% - var(--widest-prompt) / 2);
    --clear-of-tools: calc(var(--beside-tools) + 1rem);
    --prompt-at: var(--prompt-top) max(var(--clear-of-tools), var(--centered)) 0 max(var(--beside-checklist), var(--centered));
    --news-at: var(--bottom-middle);
    --tools-at: var(--bottom-right);
    --notices-at: var(--under-whereabouts);

    /* Here the prompt is below the checklist. */
    @media (height >= 50em) { --prompt-at: var(--prompt-top) var(--clear-of-tools) 0 }
  }
}

/* Narrow, but still wider than it's tall. */
@media (width <= 700px) and (height > 500px) and (orientation: landscape) {
  main {
    --prompt-at: var(--left-of-tools);
    --news-at: var(--bottom-middle);
    --tools-at: var(--bottom-right);
    --notices-at: var(--under-whereabouts);

    &:has(.checklist.open) { --notices-at: auto auto calc(1rem + var(--news-height)) 1rem }
  }
}

/* Low, as on a phone that's held sideways. The tools reach up to where the notices would be. */
@media (height <= 500px) and (orientation: landscape) {
  main {
    --prompt-at: var(--left-of-tools);
    --news-at: var(--bottom-middle);
    --tools-at: var(--bottom-right);
    --notices-at: var(--under-folded-checklist);

    /* The news and the notices fit between the open checklist and the tools. */
    &:has(.checklist.open) {
      --news-at: auto auto 1rem var(--beside-open-checklist);
      --notices-at: var(--below-whereabouts) auto auto var(--beside-open-checklist);

      .cricket-news { translate: none }
      .cricket-news, .toasts { max-width: max(var(--narrowest-notice), 100% - var(--beside-open-checklist) - var(--beside-tools)) }
    }

    /* One column of six would reach up to her whereabouts. */
    @media (height <= 380px) {
      --tools-at: auto 0.5rem 0.5rem auto;

      .tools { grid-template-columns: auto auto }
    }
  }
}

/* Upright, as on a phone. The news is at the top, since the hand that steers would cover the bottom. */
@media (width <= 700px) and (orientation: portrait) {
  main {
    --prompt-at: var(--prompt-top) 4% calc(var(--above-row-of-tools) + 1.25rem);
    --news-at: calc(var(--below-folded-checklist) + 0.25rem) auto auto 50%;
    --tools-at: auto 0.5rem 0.5rem;
    --notices-at: calc(var(--below-folded-checklist) + var(--news-height)) 1rem auto auto;

    &:has(.checklist.open) {
      --news-at: auto auto var(--above-row-of-tools) 50%;
      --notices-at: auto auto calc(var(--above-row-of-tools) + var(--news-height)) 1rem;
    }

    /* The title and the strip have no news, so a notice is where it would be in a wider window. */
    &:not(:has(.checklist)) {
      --notices-at: var(--under-whereabouts);

      @media (height <= 500px) { --notices-at: var(--under-folded-checklist) }
    }
  }

  .tools {
    grid-auto-flow: column;

    /* Six names don't fit on one line. */
    @media (width <= 370px) {
      grid-auto-columns: 1fr;

      button { white-space: normal }
    }
  }
}

/* The ending is laid out while it's still hidden, so that the flying tiles know where to land. */
.ending {
  position: absolute;
  inset: 0;
  display: grid;
  grid-template: max-content 1fr max-content max-content / minmax(0, 1fr);
  overflow: auto;
  gap: min(0.75rem, 1.5vh);
  padding: min(1.5rem, 2.5vh) min(2.5rem, 4vw);
  background: var(--cream);
  color: var(--ink);
  visibility: hidden;

  &.shown { visibility: visible }
  header { display: flex; flex-wrap: wrap; gap: 0.5rem 2rem; justify-content: space-between; align-items: end }
  h1 { font-size: clamp(1.5rem, min(3.2vw, 6vh), 2.6rem); font-weight: 500 }
  dl { display: flex; flex-wrap: wrap; gap: 0.25rem min(1.75rem, 3.5vw); margin: 0 }
  dl div { display: block }
  dt { font-size: 0.8rem; color: #6b5844 }
  dd { margin: 0; font: clamp(1rem, 5vh, 1.7rem) var(--font-heading) }
  footer button { max-width: 100%; white-space: normal }
}

/* A second row of buttons would take room from the picture. */
@media (width <= 480px) {
  .ending footer { gap: 0.35rem }
  .ending footer button { padding-inline: 0.5rem; font-size: 0.82rem }
}

/* So would a second row of the header. */
@media (width <= 760px) and (orientation: landscape), (height <= 340px) and (orientation: landscape) {
  .ending {
    header { gap: 0.25rem 1rem }
    h1 { font-size: 1.2rem; line-height: 1.1 }
    dl { gap: 0.25rem 0.75rem }

    @media (width >= 30em) {
      header { flex-wrap: nowrap }
      dl { flex: none }
    }
  }
}

/* The zoom buttons lie on the picture's margin, which is under it, or beside it in a low window.
   The picture is never under 120 pixels either way, even if the screen then has to scroll. */
.plate {
  --buttons-under: 2.75rem;
  --buttons-beside: 0rem;
  container-type: size;
  min-width: calc(120px + var(--buttons-beside));
  min-height: calc(120px + var(--buttons-under));

  .zoomable-frame { background: none; border: 0 }
  .zoomable-buttons button { max-width: 25cqw }

  canvas {
    display: block;
    width: calc(100cqw - var(--buttons-beside));
    height: calc(100cqh - var(--buttons-under));
    margin: 0 var(--buttons-beside) var(--buttons-under) 0;
  }
}

@media (height <= 500px) and (width >= 20em) and (orientation: landscape) {
  .plate { --buttons-under: 0rem; --buttons-beside: 7.25rem }
}

.stretches {
  display: flex;
  flex-wrap: wrap;
  gap: 0.2rem;
  max-height: max(11vh, 1.5rem);
  margin: 0;
  padding: 0;
  overflow-y: auto;
  list-style: none;

  li { margin: 0; padding: 0.1rem 0.45rem; border-radius: 4px; font-size: 0.78rem; color: #1c130c }
}

/* A high-contrast theme would wipe these colors, which each say something. The panels may then be
   white, so the dot has a rim and a deeper green, and the stars have the color of the words. */
@media (forced-colors: active) {
  .tools button.lit, .cricket-news::before, .stretches li { forced-color-adjust: none }
  .tools button.lit { background: Highlight; color: HighlightText }
  .cricket-news::before { outline: 1px solid CanvasText }
  .cricket-news.feeding { --mood: #12a035 }
  .checklist :is(li, .found) svg { color: CanvasText }
}
