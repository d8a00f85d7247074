// Writing a note. The diagram shows who will get it as the reach is chosen.
import calls
import icons { Icon }
import router
import text_search
import widgets/combobox { Option }
import widgets/toasts
import ../../share/aim { Aim, max_picked, people_changed }
import ../../share/topics { Topic }
import ../../src/account { Me }
import ../../src/building { Home }
import ../../src/notes { Housemates }
import ./apartment_picker { ApartmentPicker, PickWarnings, apartment_picks }
import ./audience { homes_within, recipient_ids }
import ./layout { Field, NoApartment, Radio, Shell }
import ./preview { Preview }
import ./reach_picker { ReachPicker }
import ./symbols { TopicIcon }

view WriteScreen() at "/write" in Shell {
  live me = await Server.account.me()
  live homes = await Server.building.homes()
  live housemates = await Server.notes.housemates()

  <title>"Write a note"</title>
  <h1>"Write a note"</h1>
  if @me.may_write {
    <NoteForm homes={@homes} me={@me} housemates={@housemates}/>
  } else {
    <NoApartment/>
  }
}

view NoteForm(homes: List<Home>, me: Me, housemates: Housemates) {
  live own = homes.first_where(home => home.id == me.home_id)
  var topic: Topic = if me.home_id is none { :other } else { :party }
  var prefers_office = me.home_id is none
  live is_from_office = @own is none or (me.is_superintendent and @prefers_office)
  var home_aim: Aim? = none
  live picks = apartment_picks(homes, @is_from_office)
  live aim = if @is_from_office {
    @picks.aim
  } else {
    @home_aim else :neighbors(@topic.usual_reach)
  }

  live reached = homes_within(homes, @own, @aim)
  live recipients = recipient_ids(@reached)
  live decision = calls.deciding_on(@recipients)
  live can_send = not @picks.holds_note_back and (@aim is :office or not @recipients.is_empty())

  <form
    class="beside-diagram"
    on.submit={
      had_both_origins = me.is_superintendent and @own is not none
      id = await Server.notes.send(@aim, @decision.seen, @topic, form) catch e {
        // If they've just lost their home or their role, the form goes over to the other origin.
        is_rerouted = e.kind is :forbidden and had_both_origins
        if e.code == "changed_elsewhere" or is_rerouted { fail calls.invalid(people_changed) }
        fail e
      }

      form.reset()
      router.push("/notes/{id}")
    }
  >
    // Enter in a field presses the form's first button, so that's one which does nothing.
    <button hidden on.click={event.prevent_default()}>"Keep writing"</button>
    <div class="stack">
      if me.is_superintendent and @own is some(own) {
        <SenderPicker
          home={own.name}
          is_from_office={@is_from_office}
          on.pick={@prefers_office = value}
        />
      }
      <TopicPicker chosen={@topic} on.pick={@topic = value}/>
      <Field
        label="Headline"
        name="title"
        placeholder={@topic.example}
        required
        autocomplete="off"
      />
      <div><label>"Details, if any" <textarea name="body" rows="3"></textarea></label></div>
      <Field label="When it starts, if it's planned" name="starts" type="datetime-local"/>
      if @is_from_office { <ApartmentPicker homes={homes} picks={@picks}/> }
      <ReachPicker
        homes={homes}
        own={@own}
        chosen={@aim}
        on.pick={if @is_from_office { @picks.choose_reach(value) } else { @home_aim = value }}
      />
    </div>
    <Preview
      homes={homes}
      origin={if @is_from_office { none } else { @own }}
      housemates={housemates}
      reached={@reached}
      aim={@aim}
      topic={@topic}
      on.toggle={@picks.toggle(value)}
    >
      <PickWarnings picks={@picks}/>
      <button class="primary" disabled={not @can_send}>
        <Icon name={icons.send}/>
        "Send the note"
      </button>
    </Preview>
  </form>
}

view SenderPicker(home: Str, is_from_office: Bool, on.pick: Bool) {
  <fieldset>
    <legend>"Where is it from?"</legend>
    <div class="choices senders">
      for is_office in [false, true] {
        label = if is_office { "From the office" } else { "From home" }
        <label>
          <Radio
            name="from"
            value={label}
            aria-label={label}
            is_chosen={is_office == is_from_office}
            on.choose={on.pick(is_office)}
          />
          <span>
            {label} <small>
              if is_office { "As the superintendent" } else { "As a neighbor in {home}" }
            </small>
          </span>
        </label>
      }
    </div>
  </fieldset>
}

view TopicPicker(chosen: Topic, on.pick: Topic) {
  <fieldset>
    <legend>"What's it about?"</legend>
    <div class="choices topics">
      for topic in Topic.all {
        <label>
          <Radio
            name="topic"
            value={topic.name}
            is_chosen={topic == chosen}
            on.choose={on.pick(topic)}
          />
          <TopicIcon topic={topic}/>
          {topic.label}
        </label>
      }
    </div>
  </fieldset>
}
