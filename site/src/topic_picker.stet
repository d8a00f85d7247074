// The choice of what a note is about.
import ../../share/topics { Topic }
import ./layout { Radio }
import ./symbols { TopicIcon }

pub view TopicPicker(chosen: Topic, on.pick: Topic) {
  <fieldset>
    <legend>"What's it about?"</legend>
    <div class="choices topics">
      for topic in Topic.all {
        <label>
          <Radio
            name="topic"
            value={topic.name}
            is_chosen={topic == chosen}
            on.choose={on.pick(topic)}
          />
          <TopicIcon topic={topic}/>
          {topic.label}
        </label>
      }
    </div>
  </fieldset>
}
