// Writing a note. The diagram shows who will get it as the reach is chosen.
import calls { CallError }
import icons { Icon }
import router
import ../../share/aim { Aim, people_changed }
import ../../share/topics { Topic }
import ../../src/account { Me }
import ../../src/building { Home }
import ../../src/notes { Housemates }
import ./apartment_picker { ApartmentPicker, PickWarnings, apartment_picks }
import ./audience { homes_within, recipient_ids }
import ./layout { Field, NoApartment, Radio, Shell }
import ./origin_picker { OriginPicker, note_origin }
import ./preview { Preview }
import ./reach_picker { ReachPicker }
import ./topic_picker { TopicPicker }

view WriteScreen() at "/write" in Shell {
  live me = await Server.account.me()
  live homes = await Server.building.homes()
  live housemates = await Server.notes.housemates()

  <title>"Write a note"</title>
  <h1>"Write a note"</h1>
  if @me.may_write {
    <NoteForm homes={@homes} me={@me} housemates={@housemates}/>
  } else {
    <NoApartment/>
  }
}

view NoteForm(homes: List<Home>, me: Me, housemates: Housemates) {
  live origin = note_origin(homes, me)
  live picks = apartment_picks(homes, @origin.is_office)
  var topic: Topic = if me.home_id is none { :other } else { :party }

  // Each origin remembers its own reach. From home, the topic suggests one until one is chosen.
  var aim_from_home: Aim? = none
  live aim = if @origin.is_office {
    @picks.aim
  } else {
    @aim_from_home else :neighbors(@topic.usual_reach)
  }

  live reached = homes_within(homes, @origin.home, @aim)
  live recipients = recipient_ids(@reached)
  live decision = calls.deciding_on(@recipients)
  live can_send = not @picks.holds_note_back and (@aim is :office or not @recipients.is_empty())

  <form
    class="beside-diagram"
    on.submit={
      had_choice = @origin.has_choice
      id = await Server.notes.send(@aim, @decision.seen, @topic, form) catch refusal {
        fail reworded(refusal, had_choice)
      }
      form.reset()
      router.push("/notes/{id}")
    }
  >
    // Enter in a field presses the form's first button, so that's one which does nothing.
    <button hidden on.click={event.prevent_default()}>"Keep writing"</button>
    <div class="stack">
      <OriginPicker origin={@origin}/>
      <TopicPicker chosen={@topic} on.pick={@topic = value}/>
      <Field
        label="Headline"
        name="title"
        placeholder={@topic.example}
        required
        autocomplete="off"
      />
      <div><label>"Details, if any" <textarea name="body" rows="3"></textarea></label></div>
      <Field label="When it starts, if it's planned" name="starts" type="datetime-local"/>
      if @origin.is_office { <ApartmentPicker homes={homes} picks={@picks}/> }
      <ReachPicker
        homes={homes}
        own={@origin.home}
        chosen={@aim}
        on.pick={
          if @origin.is_office { @picks.choose_reach(value) } else { @aim_from_home = value }
        }
      />
    </div>
    <Preview
      homes={homes}
      origin={if @origin.is_office { none } else { @origin.home }}
      housemates={housemates}
      reached={@reached}
      aim={@aim}
      topic={@topic}
      on.toggle={@picks.toggle(value)}
    >
      <PickWarnings picks={@picks}/>
      <button class="primary" disabled={not @can_send}>
        <Icon name={icons.send}/>
        "Send the note"
      </button>
    </Preview>
  </form>
}

// Sends the sender back to the diagram if the people have changed. That includes someone who had a
// choice of origin and has just lost one, since the form then goes over to the other.
fn reworded(refusal: CallError, had_choice_of_origin: Bool) -> CallError {
  is_rerouted = refusal.kind is :forbidden and had_choice_of_origin
  if refusal.code == "changed_elsewhere" or is_rerouted { return calls.invalid(people_changed) }
  refusal
}
