// Works out who would get a note that's being written, as src/addressing.stet does once it's sent.
import ../../share/aim { Aim }
import ../../src/building { Home }

// `own` is the sender's home.
pub fn homes_within(homes: [Home], own: Home?, aim: Aim) -> List<Home> {
  claim every home: Home {
    result.has(home) == (homes.has(home) and is_within(home, homes, own, aim))
  }

  match aim {
    :neighbors(reach) => {
      origin = own else return []
      homes.filter(home => reach.covers(origin.place, home.place))
    }
    :office => []
    :building => homes
    :picked(ids, reach) => {
      picked = homes.filter(home => ids.has(home.id))
      homes.filter(home => {
        picked.any(
          it => it.id == home.id or (reach is some(given) and given.covers(it.place, home.place))
        )
      })
    }
  }
}

spec fn is_within(home: Home, homes: [Home], own: Home?, aim: Aim) -> Bool {
  match aim {
    :neighbors(reach) => own is some(origin) and reach.covers(origin.place, home.place)
    :office => false
    :building => true
    :picked(ids, none) => ids.has(home.id)
    :picked(ids, some(reach)) => ids.has(home.id) or any center in homes {
      ids.has(center.id) and reach.covers(center.place, home.place)
    }
  }
}

// These are sorted, since the server compares them with its own list.
pub fn recipient_ids(reached: [Home]) -> List<Text> {
  claim every id: Text {
    result.has(id) == any home in reached {
      any resident in home.residents { resident.id == id }
    }
  }

  claim every i in 1..result.size { result[i - 1] <= result[i] }

  reached.flat_map(home => home.residents.map(resident => resident.id)).sorted()
}
