// Works out who a note goes to, from the building as it is now.
import ./rows { Audience, Route }
import ./state { State }

pub fn audience(db: State, route: Route) -> Audience {
  // The recipients are everyone whose home the reach covers, and nobody else.
  claim every user_id: Text {
    result.recipients.has(user_id)
      == (db.homes.row(user_id) is some(home_id)
        and db.apartments.row(home_id) is some(home)
        and route.reach.covers(route.origin.place, home.place))
  }

  var apartments = db.apartments.all().to_map()
  apartments.retain((_, apartment) => route.reach.covers(route.origin.place, apartment.place))
  var recipients = db.homes.all().to_map()
  recipients.retain((_, apartment_id) => apartments.has(apartment_id))
  Audience { apartments, recipients }
}
