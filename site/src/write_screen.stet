// Writing a note. The diagram shows who will get it as the reach is chosen.
import calls
import icons { Icon }
import router
import ../../share/aim { Aim }
import ../../share/topics { Topic }
import ../../src/account { Me }
import ../../src/building { Home }
import ../../src/notes
import ./layout { Field, NoApartment, Shell }
import ./preview { Preview, homes_within, recipient_ids }
import ./reach_picker { ReachPicker }
import ./symbols { TopicIcon }

view WriteScreen() at "/write" in Shell {
  live me = await Server.account.me()
  live homes = await Server.building.homes()

  <title>"Write a note"</title>
  <h1>"Write a note"</h1>
  if @me.may_write { <NoteForm homes={@homes} me={@me}/> } else { <NoApartment/> }
}

view NoteForm(homes: List<Home>, me: Me) {
  live own = homes.first_where(home => home.id == me.home_id)
  var topic: Topic = if me.home_id is none { :other } else { :party }
  var chosen: Aim? = none
  live aim = if @own is none { Aim.building } else { @chosen else :neighbors(@topic.usual_reach) }

  live reached = homes_within(homes, @own, @aim)
  live recipients = recipient_ids(@reached)
  live decision = calls.deciding_on(@recipients)

  <form
    class="beside-diagram"
    on.submit={
      id = await Server.notes.send(@aim, @decision.seen, @topic, form)
      form.reset()
      router.push("/notes/{id}")
    }
  >
    <div class="stack">
      <TopicPicker chosen={@topic} on.pick={@topic = value}/>
      <Field
        label="Headline"
        name="title"
        placeholder={@topic.example}
        required
        autocomplete="off"
      />
      <div><label>"Details, if any" <textarea name="body" rows="3"></textarea></label></div>
      <Field label="When it starts, if it's planned" name="starts" type="datetime-local"/>
      <ReachPicker
        homes={homes}
        own={@own}
        is_superintendent={me.is_superintendent}
        chosen={@aim}
        on.pick={@chosen = value}
      />
    </div>
    <Preview
      homes={homes}
      origin={if @aim is :building { none } else { @own }}
      reached={@reached}
      aim={@aim}
      topic={@topic}
    >
      <button class="primary" disabled={@recipients.is_empty() and @aim is not :office}>
        <Icon name={icons.send}/>
        "Send the note"
      </button>
    </Preview>
  </form>
}

view TopicPicker(chosen: Topic, on.pick: Topic) {
  <fieldset>
    <legend>"What's it about?"</legend>
    <div class="choices topics">
      for topic in Topic.all {
        <label>
          <input
            type="radio"
            name="topic"
            value={topic.name}
            checked={topic == chosen}
            on.change={on.pick(topic)}
          />
          <TopicIcon topic={topic}/>
          {topic.label}
        </label>
      }
    </div>
  </fieldset>
}
