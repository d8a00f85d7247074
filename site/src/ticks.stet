// The boxes with which a recipient says whether they're affected.
import ../../src/answers { Answer }
import ../../src/threads { ShownNote }

pub view Ticks(note: ShownNote) {
  // A box shows the answer that's being saved. If the server refuses that, the box goes back.
  live answer = if Server.answers.tick.pending_for(note.id) is some(call) {
    call.answer
  } else {
    note.my_answer
  }

  <div class="ticks" role="group" aria-labelledby="question">
    <b id="question">"Does this affect you?"</b>
    for choice in Answer.all {
      <label>
        <input
          type="checkbox"
          checked={@answer == choice}
          on.change={Server.answers.tick(note.id, if checked { choice } else { none })}
        />
        if choice is :affected { "I'm affected" } else { "I'm not affected" }
      </label>
    }
  </div>
}
