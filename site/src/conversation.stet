// A note's replies, and the form for another.
import avatar { Avatar }
import icons { Icon }
import widgets/dialog
import widgets/relative_time { RelativeTime }
import ../../src/replies { ShownReply }
import ../../src/threads { ShownNote }

pub view Conversation(note: ShownNote) {
  <div class="stack">
    <h2>
      if note.replies.is_empty() {
        "No replies yet"
      } else {
        {note.replies.size.with_noun("reply", "replies")}
      }
    </h2>
    <ol class="replies" aria-label="Replies" aria-live="polite">
      for reply in note.replies { <ReplyRow id={note.id} reply={reply}/> }
    </ol>
    if note.allowed.has(:reply) {
      <ReplyForm id={note.id} is_for_office={note.is_for_office}/>
    }
  </div>
}

view ReplyRow(id: Text, reply: ShownReply) {
  <li class.mine={reply.is_mine}>
    <Avatar name={reply.author}/>
    <div class="bubble">
      <div class="byline">
        <b>{reply.author}</b>
        <span class="badge">{reply.from}</span>
        <small class="muted"><RelativeTime at={reply.sent} is_past={true}/></small>
        if reply.may_remove and reply.text is not none { <RemoveButton id={id} reply={reply}/> }
      </div>
      <p class="written" class.muted={reply.text is none}>
        {reply.text?.trim() else "This reply was removed."}
      </p>
    </div>
  </li>
}

view RemoveButton(id: Text, reply: ShownReply) {
  <button
    class="ghost icon small end"
    aria-label="Remove reply {reply.number}"
    data-tip="Remove"
    on.click={
      if await dialog.confirm("Remove this reply?", accept: "Remove", is_destructive: true) {
        await Server.replies.remove(id, reply.number)
      }
    }
  >
    <Icon name={icons.trash}/>
  </button>
}

view ReplyForm(id: Text, is_for_office: Bool) {
  <form
    class="reply-form"
    key={id}
    on.submit={
      await Server.replies.add(id, form)
      form.reset()
    }
  >
    <div>
      <textarea
        name="text"
        aria-label="Your reply"
        aria-describedby="reply-readers"
        placeholder="Write a reply"
        rows="2"
        required
      ></textarea>
    </div>
    <small id="reply-readers" class="muted">
      if is_for_office {
        "Only the sender and the superintendent can read your reply."
      } else {
        "The sender, the superintendent and everyone who got this note can read your reply, even if they move out."
      }
    </small>
    <button class="primary">"Reply"</button>
  </form>
}
