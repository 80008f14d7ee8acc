@import "stet/look";

@palette { color: #f2a541 }

:root {
  --font-heading: "Iowan Old Style", "Palatino Linotype", Palatino, Georgia, serif;
  --radius: 10px;
  --cream: #f6edd9;
  --gold: #ffd27a;
  --ink: #33261c;
  --smoke: rgb(10 22 32 / 0.74);
}

main { position: fixed; inset: 0; overflow: hidden; background: #101e30; outline: none }
.scene { display: block; width: 100%; height: 100%; touch-action: none; user-select: none }
main :is(h1, h2, p) { margin: 0 }
.toasts { --toasts-inset: 4rem 1rem auto auto }

/* She's steered through a notice, and only its × takes a press. */
.toasts, .toast { pointer-events: none }
.toast button { pointer-events: auto }

.eyebrow { font-size: 0.8rem; letter-spacing: 0.16em; text-transform: uppercase; opacity: 0.8 }

/* The title. `covered` in stage.stet keeps the tank clear of it. */
.title {
  position: absolute;
  inset: 0 auto 0 0;
  width: 35%;
  padding-left: 4vw;
  background: linear-gradient(to right, #0c1826 10%, #0c1826cc 55%, transparent);
  display: grid;
  align-content: center;
  gap: min(1.25rem, 2vh);
  color: var(--cream);

  h1 { font-size: clamp(2rem, min(5.2vw, 11vh), 6rem); font-weight: 500; line-height: 1 }
  em { display: block; color: var(--gold) }
  h1 + p { max-width: 23em; font-size: clamp(0.9rem, 1.35vw, 1.25rem); line-height: 1.5 }
  button { min-height: 2.75rem; font-size: 1rem }
}

@media (orientation: portrait) {
  .title {
    inset: 0 0 auto;
    width: auto;
    min-height: 50%;
    padding: 0.5rem 7vw;
    background: linear-gradient(#0c1826, #0c1826cc 75%, transparent);

    h1 { font-size: min(14vw, 7vh) }
    h1 + p { font-size: clamp(0.9rem, 2vh, 1.25rem) }
  }
}

@media (max-height: 340px) and (orientation: landscape) {
  .title h1 + p { line-height: 1.25 }
}

/* What's laid over the walk. Only the buttons take presses, so that the rest can be steered through. */
.checklist, .whereabouts, .prompt, .cricket-news {
  position: absolute;
  padding: 0.55rem 0.9rem;
  border-radius: 14px;
  background: var(--smoke);
  color: var(--cream);
  pointer-events: none;
  user-select: none;
}

.checklist {
  top: 1rem;
  left: 1rem;
  max-width: 16.5rem;

  h2, p { font-size: 1.15rem; font-weight: 500; line-height: 1.25 }
  button { display: none }
  ul { display: grid; gap: 0.35rem; margin: 0.4rem 0 0.2rem; padding: 0 }
  li { display: flex; gap: 0.55rem; line-height: 1.25 }
  svg { margin-top: 0.1rem; color: var(--gold) }
  small { display: block; color: inherit; opacity: 0.75 }
  .found, .found svg { color: #a5e58c }
}

.whereabouts { top: 1rem; right: 1rem; font: italic 1.15rem var(--font-heading) }

/* The first prompt has the room that the checklist and the tools leave, and goes if that's too small. */
.prompt-room {
  position: absolute;
  inset: max(44%, 7rem) max(11rem, 50% - 17rem) 0 max(18rem, 50% - 17rem);
  container-type: size;
  pointer-events: none;
}

.prompt { inset-inline: 0; width: fit-content; margin-inline: auto; font-size: 1rem }

@container (width < 11rem) or (height < 5.5rem) {
  .prompt { display: none }
}

/* Here it's below the checklist. */
@media (min-height: 50em) {
  .prompt-room { left: 11rem; right: 11rem }
}

/* Its dot has the color that picture/insect.stet gives a cricket's rim. */
.cricket-news {
  bottom: 1rem;
  left: 50%;
  translate: -50%;
  width: max-content;
  font-size: 1rem;

  &::before { content: ""; display: inline-block; width: 0.7em; height: 0.7em; margin-right: 0.5em; border-radius: 50%; background: var(--mood) }
  &.feeding { --mood: #d8f7b8 }
  &.about_to_look_up { --mood: #ffc531 }
  &.watching { --mood: #ff5d4a }
}

.tools {
  position: absolute;
  inset: auto 1rem 1rem auto;
  display: grid;
  gap: 0.35rem;
  touch-action: none;

  button { justify-content: start; border: 0; background: var(--smoke); color: var(--cream) }
  button:hover { background: #1d3a4a }
  button:is([aria-pressed="true"], .lit) { background: var(--gold); color: var(--ink) }
  button:disabled { background: var(--smoke); color: rgb(246 237 217 / 0.4); opacity: 1 }
}

@media (max-width: 700px), (max-height: 500px) {
  .checklist {
    top: 0.5rem;
    left: 0.5rem;
    pointer-events: auto;

    h2, p { font-size: 0.95rem }
    small { font-size: 0.8rem }

    button {
      position: absolute;
      inset: 0;
      z-index: 1;
      display: flex;
      align-items: end;
      justify-content: end;
      gap: 0;
      padding: 0.7rem 0.4rem;
      border: 1px solid var(--gold);
      border-radius: inherit;
      background: none;
      color: var(--gold);
      font-size: 0.75rem;
      line-height: 1rem;
    }

    &:not(.open) ul { display: flex; gap: 0.1rem; margin-right: 2.9rem }
    &:not(.open) li div { position: absolute; clip-path: inset(50%) }
    &.open { width: 15rem; max-height: calc(100% - 1rem); overflow-y: auto }
    &.open button { align-items: start; outline-offset: -3px }
  }

  .whereabouts { top: 0.5rem; right: 0.5rem; max-width: calc(100% - 12rem); font-size: 0.95rem }
  .prompt-room { left: clamp(0.5rem, 100% - 25rem, 10.5rem); right: 10.5rem }

  /* The rest makes way for the open checklist. */
  main:has(.checklist.open) {
    .prompt { display: none }
    .whereabouts { max-width: calc(100% - 16.5rem) }
    .toasts { --toasts-inset: auto auto 4rem 1rem }
  }

  main:has(.toasts [data-kind]) .prompt { display: none }
}

@media (max-width: 380px) {
  main:has(.checklist.open) .whereabouts { display: none }
}

/* In a low window, the tools reach up to where the toasts would be. */
@media (max-height: 500px) {
  .toasts { --toasts-inset: 6rem auto auto 0 }
}

@media (max-height: 500px) and (orientation: landscape) {
  main:has(.checklist.open) .toasts { --toasts-inset: 3rem auto auto 16rem; max-width: max(9rem, 100% - 26rem) }
  main:has(.checklist.open) .cricket-news { left: 16rem; translate: none; max-width: max(9rem, 100% - 26rem) }
}

@media (max-width: 700px) and (orientation: portrait) {
  /* The hand that steers would cover it at the bottom. */
  main:has(.checklist:not(.open)) {
    .cricket-news { top: 6.25rem; bottom: auto }
    .toasts { --toasts-inset: 9rem 1rem auto auto }
  }

  main:has(.checklist.open) .toasts { --toasts-inset: auto auto 7.75rem 1rem }
  .cricket-news { bottom: 4.75rem }
  .prompt-room { left: 4%; right: 4%; bottom: 6rem }

  .tools { inset: auto 0.5rem 0.5rem; grid-auto-flow: column }
}

/* One column of six would reach up to her whereabouts. */
@media (max-height: 380px) and (orientation: landscape) {
  .tools { inset: auto 0.5rem 0.5rem auto; grid-template-columns: auto auto }
}

@media (max-width: 700px) and (orientation: portrait), (max-height: 380px) and (orientation: landscape) {
  .tools {
    gap: 0.25rem;

    button { flex-direction: column; gap: 0.2rem; height: auto; padding: 0.5rem 0.2rem; font-size: 0.72rem }
  }
}

/* Six names don't fit on one line. */
@media (max-width: 370px) and (orientation: portrait) {
  .tools { grid-auto-columns: 1fr }
  .tools button { white-space: normal }
}

/* The ending is laid out while it's still hidden, so that the flying tiles know where to land. */
.ending {
  position: absolute;
  inset: 0;
  display: grid;
  grid-template: max-content 1fr max-content max-content / minmax(0, 1fr);
  overflow: auto;
  gap: min(0.75rem, 1.5vh);
  padding: min(1.5rem, 2.5vh) min(2.5rem, 4vw);
  background: var(--cream);
  color: var(--ink);
  visibility: hidden;

  &.shown { visibility: visible }
  header { display: flex; flex-wrap: wrap; gap: 0.5rem 2rem; justify-content: space-between; align-items: end }
  h1 { font-size: clamp(1.5rem, min(3.2vw, 6vh), 2.6rem); font-weight: 500 }
  dl { display: flex; flex-wrap: wrap; gap: 0.25rem min(1.75rem, 3.5vw); margin: 0 }
  dl div { display: block }
  dt { font-size: 0.8rem; color: #6b5844 }
  dd { margin: 0; font: clamp(1rem, 5vh, 1.7rem) var(--font-heading) }
  footer button { max-width: 100%; white-space: normal }
}

/* A second row of buttons would take room from the picture. */
@media (max-width: 480px) {
  .ending footer { gap: 0.35rem }
  .ending footer button { padding-inline: 0.5rem; font-size: 0.82rem }
}

/* So would a second row of the header. */
@media (max-width: 760px) and (orientation: landscape), (max-height: 340px) and (orientation: landscape) {
  .ending {
    header { gap: 0.25rem 1rem }
    h1 { font-size: 1.2rem; line-height: 1.1 }
    dl { gap: 0.25rem 0.75rem }

    @media (min-width: 30em) {
      header { flex-wrap: nowrap }
      dl { flex: none }
    }
  }
}

/* The zoom buttons lie on the picture's margin, which is under it, or beside it in a low window.
   The picture is never under 120 pixels either way, even if the screen then has to scroll. */
.plate {
  --under: 2.75rem;
  --beside: 0rem;
  container-type: size;
  min-width: calc(120px + var(--beside));
  min-height: calc(120px + var(--under));

  .zoomable-frame { background: none; border: 0 }
  .zoomable-buttons button { max-width: 25cqw }

  canvas {
    display: block;
    width: calc(100cqw - var(--beside));
    height: calc(100cqh - var(--under));
    margin: 0 var(--beside) var(--under) 0;
  }
}

@media (max-height: 500px) and (min-width: 20em) and (orientation: landscape) {
  .plate { --under: 0rem; --beside: 7.25rem }
}

.stretches {
  display: flex;
  flex-wrap: wrap;
  gap: 0.2rem;
  max-height: max(11vh, 1.5rem);
  margin: 0;
  padding: 0;
  overflow-y: auto;
  list-style: none;

  li { margin: 0; padding: 0.1rem 0.45rem; border-radius: 4px; font-size: 0.78rem; color: #1c130c }
}

/* A high-contrast theme would wipe these colors, which each say something. The panels may then be
   white, so the dot has a rim and a deeper green, and the stars have the color of the words. */
@media (forced-colors: active) {
  .tools button.lit, .cricket-news::before, .stretches li { forced-color-adjust: none }
  .tools button.lit { background: Highlight; color: HighlightText }
  .cricket-news::before { outline: 1px solid CanvasText }
  .cricket-news.feeding { --mood: #12a035 }
  .checklist :is(li, .found) svg { color: CanvasText }
}
