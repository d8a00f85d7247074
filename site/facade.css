/* The drawing of the building. Its colors are the same by day and by night, apart from the wall. */

.street { font-size: 1rem; overflow-x: auto; padding: .9em .75em 0 2em; border-bottom: 4px solid var(--sidewalk) }

/* The margin leaves room for the buttons that zoom. */
.fitted { container-type: inline-size; background: none }
.fitted .street { width: 100cqw; margin-bottom: 3.25rem; overflow: visible }

.facade {
  --window-height: 3.1em;
  position: relative;
  display: grid;
  width: fit-content;
  min-width: min-content;
  margin-inline: auto;
  padding-block: .3em .5em;
  background:
    repeating-linear-gradient(transparent 0 7px, #0000000f 7px 8px),
    var(--brick);
}

aside .tall { --window-height: 1.9em }

/* The cornice. */
.facade::before {
  content: "";
  position: absolute;
  inset: -.8em -.45em auto;
  height: .8em;
  border-radius: 3px 3px 0 0;
  border-top: .4em solid #5c4036;
  background: repeating-linear-gradient(90deg, #5c4036 0 6px, #8a6555 6px 12px);
}

.floor {
  position: relative;
  display: grid;
  grid-auto-flow: column;
  grid-auto-columns: minmax(2.3em, 5.5em);
  gap: .4em;
  padding: .25em .55em;
}

.floor-number {
  position: absolute;
  inset: 50% calc(100% + .55em) auto auto;
  translate: 0 -50%;
  font-size: .75em;
  color: var(--muted-foreground);
}

.window, .gap {
  display: flex;
  flex-direction: column;
  align-items: center;
  justify-content: center;
  gap: 0;
  height: var(--window-height);
  min-width: 0;
  min-height: 0;
  padding: 0;
  border-radius: 5px 5px 2px 2px;
  font-size: 1em;
  line-height: 1.2;
}

.window {
  position: relative;
  background: var(--glass, #f6efe3);
  color: var(--ink, #3b2c25);
  box-shadow: 0 2px 0 #00000038;
  transition: background-color .25s, color .25s;
}

.window > b, .window > small { max-width: 94%; overflow: hidden; text-overflow: ellipsis; white-space: nowrap }
.window > b { font-size: .85em }
.window > small { font-size: .7em; color: inherit }
aside .tall .window > small { display: none }

.window.vacant > small { font-style: italic }
.window.vacant { --glass: #dcc7b6 }

button.window:not([aria-pressed]):hover { --glass: var(--lamplight); --ink: #3b2c25 }
button.window[aria-pressed]:hover { filter: brightness(1.15) }
button.gap { border: 1px dashed #ffffff99; color: #fff }
button.gap:hover { background: #ffffff33 }

/* A note turns on the lights wherever it goes. */
.shade-plain { --glass: #4d4a55; --ink: #dcd8de }
.shade-origin { --glass: #fff; --ink: #2f2520; outline: 2px solid #2f2520; outline-offset: -4px }
.shade-reached { --glass: var(--lamplight) }
.shade-vacant { --glass: #4d4a55; --ink: var(--lamplight); outline: 2px dashed var(--lamplight); outline-offset: -3px }
.shade-unaffected { --glass: #c4e6c3 }

/* The stripes and the check mark tell the two answers apart without color. */
.shade-affected { --glass: repeating-linear-gradient(135deg, #a3121f 0 5px, #c62a35 5px 10px); --ink: #fff }
.window.shade-affected { outline: 2px solid #fff; outline-offset: -1px }
.window.shade-unaffected > b::after { content: " ✓" }
.window.shade-reached { box-shadow: 0 2px 0 #00000038, 0 0 14px #ffd66b99 }

/* A picked apartment has a frame with a pin in its corner, which go with any shade. */
.picked { position: relative }
.picked::before { content: ""; position: absolute; inset: -.2em; border: .2em solid #1747c4; border-radius: .45em; box-shadow: 0 0 0 1px #fff }
.picked::after { content: ""; position: absolute; inset: -.4em -.4em auto auto; width: .8em; height: .8em; border-radius: 50%; background: #1747c4; box-shadow: 0 0 0 .1em #fff }

.legend { display: flex; flex-wrap: wrap; justify-content: center; gap: .4rem 1rem; margin: 0; padding: 0; font-size: .8rem }
.legend > li { display: flex; align-items: center; gap: .35rem; margin: 0 }
.swatch { width: 1rem; height: 1rem; border-radius: 3px; background: var(--glass); box-shadow: 0 0 0 1px #00000026 }
.swatch.picked { margin-inline: .2rem; font-size: .6rem }
