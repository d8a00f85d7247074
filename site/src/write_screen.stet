// Writing a note. The diagram shows who will get it as the reach is chosen.
import calls
import icons { Icon }
import router
import ../../share/reach { Reach }
import ../../share/topics { Topic }
import ../../src/account
import ../../src/building { Home }
import ../../src/notes
import ./layout { Field, NoApartment, Shell }
import ./preview { Preview, homes_within, recipient_ids }
import ./symbols { ReachIcon, TopicIcon }

view WriteScreen() at "/write" in Shell {
  live me = await Server.account.me()
  live homes = await Server.building.homes()

  <title>"Write a note"</title>
  <h1>"Write a note"</h1>
  if @homes.first_where(home => home.id == @me.home_id) is some(origin) {
    <NoteForm homes={@homes} origin={origin}/>
  } else {
    <NoApartment/>
  }
}

view NoteForm(homes: List<Home>, origin: Home) {
  var topic = Topic.party
  var chosen_reach: Reach? = none
  live reach = @chosen_reach else @topic.usual_reach
  live recipients = recipient_ids(homes_within(homes, origin, @reach))
  live decision = calls.deciding_on(@recipients)

  <form
    class="beside-diagram"
    on.submit={
      id = await Server.notes.send(@reach, @decision.seen, @topic, form)
      form.reset()
      router.push("/notes/{id}")
    }
  >
    <div class="stack">
      <TopicPicker chosen={@topic} on.pick={@topic = value}/>
      <Field
        label="Headline"
        name="title"
        placeholder={@topic.example}
        required
        autocomplete="off"
      />
      <div><label>"Details, if any" <textarea name="body" rows="3"></textarea></label></div>
      <ReachPicker homes={homes} origin={origin} chosen={@reach} on.pick={@chosen_reach = value}/>
    </div>
    <Preview homes={homes} origin={origin} reach={@reach}>
      <button class="primary" disabled={@recipients.is_empty()}>
        <Icon name={icons.send}/>
        "Send the note"
      </button>
    </Preview>
  </form>
}

view TopicPicker(chosen: Topic, on.pick: Topic) {
  <fieldset>
    <legend>"What's it about?"</legend>
    <div class="choices topics">
      for topic in Topic.all {
        <label>
          <input
            type="radio"
            name="topic"
            value={topic.name}
            checked={topic == chosen}
            on.change={on.pick(topic)}
          />
          <TopicIcon topic={topic}/>
          {topic.label}
        </label>
      }
    </div>
  </fieldset>
}

view ReachPicker(homes: List<Home>, origin: Home, chosen: Reach, on.pick: Reach) {
  <fieldset>
    <legend>"How far should it reach?"</legend>
    <div class="choices reaches">
      for reach in Reach.all {
        count = recipient_ids(homes_within(homes, origin, reach)).size
        <label>
          <input
            type="radio"
            name="reach"
            value={reach.name}
            aria-label={reach.label}
            checked={reach == chosen}
            on.change={on.pick(reach)}
          />
          <ReachIcon reach={reach}/>
          <span>{reach.label} <small>{reach.hint}</small></span>
          <span class="count">{count.with_noun("person", "people")}</span>
        </label>
      }
    </div>
  </fieldset>
}
