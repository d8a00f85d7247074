// The small signs for a note's topic, its reach and when it starts.
import icons { Icon }
import locale
import ../../share/aim { Aim }
import ../../share/topics { Topic }

pub view TopicIcon(topic: Topic) {
  <span class="topic-icon topic-{topic.name}">
    match topic {
      :party => <Icon name={icons.party_popper}/>
      :drilling => <Icon name={icons.drill}/>
      :leak => <Icon name={icons.droplets}/>
      :noise => <Icon name={icons.ear}/>
      :other => <Icon name={icons.sticky_note}/>
    }
  </span>
}

pub view ReachIcon(aim: Aim) {
  match aim {
    :neighbors(reach) | :picked(_, some(reach)) => match reach {
      :adjoining => <Icon name={icons.move}/>
      :floor => <Icon name={icons.move_horizontal}/>
      :above => <Icon name={icons.arrow_up_to_line}/>
      :below => <Icon name={icons.arrow_down_to_line}/>
      :line => <Icon name={icons.move_vertical}/>
    }
    :office => <Icon name={icons.lock}/>
    :building => <Icon name={icons.building}/>
    :picked(_, none) => <Icon name={icons.map_pin}/>
  }
}

pub view StartBadge(starts: Moment) {
  <span class="badge primary starts">
    <Icon name={icons.calendar_clock}/>
    {locale.date_time(starts, date_style: :full)}
  </span>
}
