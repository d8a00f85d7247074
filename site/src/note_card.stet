// A note on the board.
import icons { Icon }
import widgets/relative_time { RelativeTime }
import ../../src/board { ListedNote }
import ./symbols { StartBadge, TopicIcon }

pub view NoteCard(note: ListedNote) {
  live letter = note.letter

  <li>
    <TopicIcon topic={@letter.topic}/>
    <div>
      <h2><a href="/notes/{note.id}">{@letter.message.title}</a></h2>
      <p class="excerpt">{@letter.message.body}</p>
      <small class="muted">
        "{@letter.from} · {@letter.to} · " <RelativeTime at={@letter.sent} is_past={true}/>
      </small>
      <div class="badges">
        if note.unread.is_new {
          <span class="badge unread">"New"</span>
        } else if note.unread.replies > 0 {
          <span class="badge unread">"{note.unread.replies} unread"</span>
        }
        if @letter.message.starts is some(starts) { <StartBadge starts={starts}/> }
        if note.affected_homes > 0 {
          <span class="badge danger">
            "{note.affected_homes.with_noun("home", "homes")} affected"
          </span>
        }
        if note.reply_count > 0 {
          <span class="badge">
            <Icon name={icons.message_circle}/>{note.reply_count.with_noun("reply", "replies")}
          </span>
        }
      </div>
    </div>
  </li>
}
