// Works out who a note goes to, from the building as it is now.
import ./rows { Apartment, Audience, Route }
import ./state { State }

pub fn audience(db: State, route: Route) -> Audience {
  // The apartments are all that the reach covers, vacant or not, and no others.
  claim every id: Text {
    result.apartments.get(id)
      == (if db.apartments.row(id) is some(apartment) and is_reached(route, id, apartment) {
        some(apartment)
      } else {
        none
      })
  }

  // The recipients are everyone whose home the reach covers, and nobody else.
  claim every user_id: Text {
    result.recipients.has(user_id)
      == (db.homes.row(user_id) is some(home_id)
        and db.apartments.row(home_id) is some(home)
        and is_reached(route, home_id, home))
  }

  // Each is recorded in the apartment that they live in.
  claim every user_id, home_id in result.recipients {
    db.homes.row(user_id) == home_id
      and result.apartments.get(home_id) == db.apartments.row(home_id)
  }

  var apartments = db.apartments.all().to_map()
  match route {
    :neighbors(origin, reach) =>
      apartments.retain((_, apartment) => reach.covers(origin.apartment.place, apartment.place))
    :office(_) => apartments = Map()
    :building => {}
    :picked(picked, reach) => apartments.retain((id, apartment) => {
      picked.has(id)
        or (reach is some(given) and picked.any((_, it) => given.covers(it.place, apartment.place)))
    })
  }

  var recipients = db.homes.all().to_map()
  recipients.retain((_, apartment_id) => apartments.has(apartment_id))
  Audience { apartments, recipients }
}

spec fn is_reached(route: Route, id: Str, apartment: Apartment) -> Bool {
  match route {
    :neighbors(origin, reach) => reach.covers(origin.apartment.place, apartment.place)
    :office(_) => false
    :building => true
    :picked(picked, none) => picked.has(id)
    :picked(picked, some(reach)) => picked.has(id)
      or any _, center in picked { reach.covers(center.place, apartment.place) }
  }
}
