// Writing a note. The diagram shows who will get it as the reach is chosen.
import calls
import icons { Icon }
import router
import text_search
import widgets/combobox { Option }
import widgets/toasts
import ../../share/aim { Aim, max_picked, people_changed }
import ../../share/topics { Topic }
import ../../src/account { Me }
import ../../src/building { Home }
import ../../src/notes { Housemates }
import ./apartment_picker { ApartmentPicker, limit_reached }
import ./audience { homes_within, recipient_ids }
import ./layout { Field, NoApartment, Radio, Shell }
import ./preview { Preview }
import ./reach_picker { ReachPicker }
import ./symbols { TopicIcon }

view WriteScreen() at "/write" in Shell {
  live me = await Server.account.me()
  live homes = await Server.building.homes()
  live housemates = await Server.notes.housemates()

  <title>"Write a note"</title>
  <h1>"Write a note"</h1>
  if @me.may_write {
    <NoteForm homes={@homes} me={@me} housemates={@housemates}/>
  } else {
    <NoApartment/>
  }
}

view NoteForm(homes: List<Home>, me: Me, housemates: Housemates) {
  live own = homes.first_where(home => home.id == me.home_id)
  var topic: Topic = if me.home_id is none { :other } else { :party }
  var prefers_office = me.home_id is none
  live is_from_office = @own is none or (me.is_superintendent and @prefers_office)
  var home_aim: Aim? = none
  var office_aim = Aim.building
  live aim = if @is_from_office {
    @office_aim
  } else {
    @home_aim else :neighbors(@topic.usual_reach)
  }

  // An apartment that's removed stays picked, by the name that it had, until the sender unpicks it.
  var old_names = Map<Text, Text>()
  live names = Map.of(homes, home => (home.id, Text(home.name)))
  live picked =
    @aim.picked_ids().map(id => Option { value: id, label: @names.get(id) else @old_names[id] })
  live removed = @picked.filter(option => not @names.has(option.value))

  // The apartments' field keeps its own text, and loses it when it's hidden or gets a new key.
  var typed_name = ""
  var field_key = 0
  live has_unpicked = not @typed_name.is_blank()

  task forget_typed_name {
    run while not @is_from_office

    @typed_name = ""
  }

  live reached = homes_within(homes, @own, @aim)
  live recipients = recipient_ids(@reached)
  live decision = calls.deciding_on(@recipients)
  live can_send =
    @removed.is_empty() and not @has_unpicked and (@aim is :office or not @recipients.is_empty())

  fn pick(ids: [Text]) {
    if ids.size > max_picked {
      toasts.show(limit_reached)
      return
    }

    for id in ids {
      if @names.get(id) is some(name) { @old_names[id] = name }
    }

    @office_aim = @office_aim.with_picked(ids)
  }

  fn toggle(id: Text) {
    ids = @aim.picked_ids()
    pick(if ids.has(id) { ids.filter(other => other != id) } else { ids + [id] })

    // Picking the typed apartment on the diagram empties the field, as picking it there does.
    option = @picked.first_where(it => it.value == id) else return
    if text_search.equals_no_case(option.label, @typed_name.trim()) {
      @typed_name = ""
      @field_key += 1
    }
  }

  <form
    class="beside-diagram"
    on.submit={
      had_both_origins = me.is_superintendent and @own is not none
      id = await Server.notes.send(@aim, @decision.seen, @topic, form) catch e {
        // If they've just lost their home or their role, the form goes over to the other origin.
        is_rerouted = e.kind is :forbidden and had_both_origins
        if e.code == "changed_elsewhere" or is_rerouted { fail calls.invalid(people_changed) }
        fail e
      }

      form.reset()
      router.push("/notes/{id}")
    }
  >
    // Enter in a field presses the form's first button, so that's one which does nothing.
    <button hidden on.click={event.prevent_default()}>"Keep writing"</button>
    <div class="stack">
      if me.is_superintendent and @own is some(own) {
        <SenderPicker
          home={own.name}
          is_from_office={@is_from_office}
          on.pick={@prefers_office = value}
        />
      }
      <TopicPicker chosen={@topic} on.pick={@topic = value}/>
      <Field
        label="Headline"
        name="title"
        placeholder={@topic.example}
        required
        autocomplete="off"
      />
      <div><label>"Details, if any" <textarea name="body" rows="3"></textarea></label></div>
      <Field label="When it starts, if it's planned" name="starts" type="datetime-local"/>
      if @is_from_office {
        <ApartmentPicker
          key={@field_key}
          homes={homes}
          picked={@picked}
          typed={edit @typed_name}
          on.change={pick(value)}
        />
      }
      <ReachPicker
        homes={homes}
        own={@own}
        chosen={@aim}
        on.pick={if @is_from_office { @office_aim = value } else { @home_aim = value }}
      />
    </div>
    <Preview
      homes={homes}
      origin={if @is_from_office { none } else { @own }}
      housemates={housemates}
      reached={@reached}
      aim={@aim}
      topic={@topic}
      on.toggle={toggle(value)}
    >
      for option in @removed key option.value {
        <p class="alert warning" role="alert">
          "{option.label} has been removed. Unpick it to send the note."
        </p>
      }
      if @has_unpicked {
        <p class="alert warning" role="status">
          "Pick the apartment that you typed, or clear it, to send the note."
        </p>
      }
      <button class="primary" disabled={not @can_send}>
        <Icon name={icons.send}/>
        "Send the note"
      </button>
    </Preview>
  </form>
}

view SenderPicker(home: Str, is_from_office: Bool, on.pick: Bool) {
  <fieldset>
    <legend>"Where is it from?"</legend>
    <div class="choices senders">
      for is_office in [false, true] {
        label = if is_office { "From the office" } else { "From home" }
        <label>
          <Radio
            name="from"
            value={label}
            aria-label={label}
            is_chosen={is_office == is_from_office}
            on.choose={on.pick(is_office)}
          />
          <span>
            {label} <small>
              if is_office { "As the superintendent" } else { "As a neighbor in {home}" }
            </small>
          </span>
        </label>
      }
    </div>
  </fieldset>
}

view TopicPicker(chosen: Topic, on.pick: Topic) {
  <fieldset>
    <legend>"What's it about?"</legend>
    <div class="choices topics">
      for topic in Topic.all {
        <label>
          <Radio
            name="topic"
            value={topic.name}
            is_chosen={topic == chosen}
            on.choose={on.pick(topic)}
          />
          <TopicIcon topic={topic}/>
          {topic.label}
        </label>
      }
    </div>
  </fieldset>
}
