/* The screens on which notes are listed, written and read. */

/* The diagram is beside the rest on a wide screen. On a phone it comes last. */
.beside-diagram { display: grid; grid-template-columns: minmax(0, 1fr); gap: 1.5rem 2.5rem; align-items: start; max-width: none }

@media (width >= 56rem) {
  .beside-diagram { grid-template-columns: minmax(0, 1.1fr) minmax(0, 1fr); grid-template-rows: auto 1fr }
  .beside-diagram > aside { grid-area: 1 / 2 / span 2 }
  form.beside-diagram > aside { position: sticky; top: 4.5rem }
  .beside-diagram > .form-error { grid-column: 2 }
}

.topic-icon {
  display: inline-grid;
  flex: none;
  place-items: center;
  width: 2.5rem;
  height: 2.5rem;
  border-radius: .7rem;
  background: var(--tint);
  color: #2f2520;
}

.topic-icon > svg { width: 1.3rem; height: 1.3rem }
.topic-party { --tint: #f6cde0 }
.topic-drilling { --tint: #fbd9a5 }
.topic-leak { --tint: #c3e0f5 }
.topic-noise { --tint: #dcd2f5 }
.topic-other { --tint: #dde5c6 }

.letter { display: grid; gap: .9rem }
.letter > * { margin: 0 }
.letter > header { display: flex; align-items: center; gap: .75rem }
.letter > header > p { display: grid; flex: 1 0 13rem; margin: 0; overflow-wrap: anywhere }
.letter > .written { font-size: 1.05rem }
.written { white-space: pre-wrap; overflow-wrap: anywhere }

.tally { display: grid; grid-template-columns: repeat(3, 1fr); gap: .5rem; text-align: center }
.tally > div { display: flex; flex-direction: column-reverse; justify-content: start; padding: .5rem .25rem; border-radius: .6rem; background: var(--card) }
.tally dt { font-size: .8rem }
.tally dd { margin: 0; font-size: 1.4rem; font-weight: 600 }

.recipients > li { align-items: center; min-height: 0; padding-block: .4rem }
.recipients { max-height: 22rem; overflow-y: auto }
.recipients p { flex: 1; overflow-wrap: anywhere }

.names > ul { max-height: 22rem; overflow-y: auto; margin: .3rem 0 0; padding: 0; list-style: none; overflow-wrap: anywhere }

/* Each choice is a tile, which its invisible radio button covers. */
.choices { display: grid; gap: .4rem; width: 100% }
.choices > label { position: relative; display: flex; align-items: center; gap: .75rem; padding: .5rem .8rem; border: 1px solid var(--border); border-radius: .7rem }
.choices > label:hover { background: var(--paper) }
.choices > label:has(:checked) { border-color: var(--primary); box-shadow: 0 0 0 1px var(--primary); background: var(--paper) }
.choices > label:has(:focus-visible) { outline: 2px solid var(--ring); outline-offset: 3px }
.choices input { position: absolute; inset: 0; width: 100%; height: 100%; margin: 0; opacity: 0; cursor: pointer }

.topics { grid-template-columns: repeat(5, minmax(0, 1fr)) }
.topics > label { flex-direction: column; gap: .3rem; padding-inline: 0 }
.senders { grid-template-columns: repeat(2, minmax(0, 1fr)) }
.reaches small, .senders small { display: block; font-weight: 400; color: var(--muted-foreground) }
.reaches .count { margin-inline-start: auto; font-weight: 400; white-space: nowrap; color: var(--muted-foreground) }

.apartment-picker { display: grid; gap: .35rem }

.replies { display: grid; gap: .75rem; margin: 0; padding: 0 }
.replies > li { display: flex; gap: .6rem; margin: 0 }
.bubble { flex: 1; min-width: 0; padding: .6rem .85rem; border: 1px solid var(--border); border-radius: .2rem .8rem .8rem; background: var(--card) }
.mine > .bubble { background: var(--paper) }
.reply-form { display: grid; gap: .6rem; max-width: none }
.reply-form > button { justify-self: end }
.byline { display: flex; flex-wrap: wrap; align-items: center; gap: 0 .5rem; margin-bottom: .15rem; overflow-wrap: anywhere }

.ticks { display: flex; flex-wrap: wrap; align-items: center; gap: .5rem 1.25rem; padding: .8rem 1rem; border: 1px solid #e2b43c; border-radius: .8rem; background: #ffd66b2e }
.ticks > b { flex: 1 0 14rem }

.board-tools { display: flex; flex-wrap: wrap; align-items: center; gap: .75rem 1.5rem }
.board-tools > [role=tablist] { flex: 3 0 auto }
.board-tools > input { flex: 1 0 9rem; width: 9rem }

.note-cards { display: grid; grid-template-columns: minmax(0, 1fr); gap: .6rem; margin: 0; padding: 0 }
.note-cards > li { position: relative; display: flex; gap: .9rem; margin: 0; padding: .9rem 1rem; border: 1px solid var(--border); border-radius: .8rem; background: var(--card) }
.note-cards > li:hover { border-color: var(--primary) }
.note-cards > li > div { flex: 1; min-width: 0; overflow-wrap: anywhere }
.note-cards h2 { font-size: 1.1rem }
.note-cards a { color: inherit; text-decoration: none }

/* The headline's link covers its whole card. */
.note-cards a::after { content: ""; position: absolute; inset: 0 }
.excerpt { margin-block: .15rem; overflow: hidden; text-overflow: ellipsis; white-space: nowrap }
.badges { display: flex; flex-wrap: wrap; gap: 0 .4rem }
.badges > * { margin-top: .4rem }
.unread { background: var(--lamplight); color: #3b2c25; font-weight: 600 }
