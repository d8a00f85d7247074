// One note, with its diagram and its thread.
import avatar { Avatar }
import locale
import widgets/relative_time { RelativeTime }
import ../../src/threads { Recipient, ShownNote }
import ../../src/unread
import ./conversation { Conversation }
import ./diagram { Diagram }
import ./layout { Shell }
import ./symbols { StartBadge, TopicIcon }
import ./ticks { Ticks }

view NoteScreen(id: Text) at "/notes/{id}" in Shell {
  live note = await Server.threads.one(id)

  task mark_read {
    run while @note.unread.is_new or @note.unread.replies > 0
    restart on @note.replies.size

    await Server.unread.mark_read(id, @note.replies.size)
  }

  <title>{@note.letter.message.title}</title>
  <div class="beside-diagram">
    <div class="stack">
      <Letter note={@note}/>
      if @note.settled is some(settled) {
        <p class="alert success">
          "This was settled on {locale.moment_date(settled)}, so its thread is closed."
        </p>
      }
      if @note.allowed.has(:tick) { <Ticks note={@note}/> }
    </div>
    <Conversation note={@note}/>
    <aside class="panel">
      if @note.is_for_office {
        <h2>"Where it's from"</h2>
        <Diagram shown={@note.windows} label="The apartment that sent this note"/>
        <small class="muted">"Only the sender and the superintendent can read this."</small>
      } else {
        <h2>"Who got it"</h2>
        <Diagram shown={@note.windows} label="The apartments that got this note"/>
        <Tally note={@note}/>
        <RecipientList recipients={@note.recipients}/>
        <small class="muted">"Only they, the sender and the superintendent can read this."</small>
      }
    </aside>
  </div>
}

view Letter(note: ShownNote) {
  live letter = note.letter

  <article class="letter">
    <header>
      <TopicIcon topic={@letter.topic}/>
      <p>
        <b>{@letter.from}</b>
        <small class="muted">
          "{@letter.to} · " <RelativeTime at={@letter.sent} is_past={true}/>
        </small>
      </p>
      if note.allowed.has(:settle) {
        <SettleButton id={note.id} is_settled={note.settled is not none}/>
      }
    </header>
    <h1>{@letter.message.title}</h1>
    if @letter.message.starts is some(starts) { <p><StartBadge starts={starts}/></p> }
    if not @letter.message.body.is_blank() { <p class="written">{@letter.message.body.trim()}</p> }
  </article>
}

view SettleButton(id: Text, is_settled: Bool) {
  <button class="small" on.click={await Server.threads.set_settled(id, not is_settled)}>
    if is_settled { "Reopen" } else { "Mark as settled" }
  </button>
}

view Tally(note: ShownNote) {
  live shades = note.windows.map(window => window.shade)

  <dl class="tally">
    <div><dt>"Homes affected"</dt><dd>"{@shades.count(it => it is :affected)}"</dd></div>
    <div><dt>"Not affected"</dt><dd>"{@shades.count(it => it is :unaffected)}"</dd></div>
    <div><dt>"Yet to say"</dt><dd>"{@shades.count(it => it is :reached)}"</dd></div>
  </dl>
}

view RecipientList(recipients: List<Recipient>) {
  <ul class="list recipients" aria-label="Recipients">
    for recipient in recipients {
      <li>
        <Avatar name={recipient.name}/>
        <p>{recipient.name} <span class="muted">" in {recipient.apartment}"</span></p>
        if recipient.answer is some(:affected) { <span class="badge danger">"Affected"</span> }
        if recipient.answer is some(:unaffected) {
          <span class="badge success">"Not affected"</span>
        }
      </li>
    }
  </ul>
}
