// The rules that every change to the saved data has to follow. rules.tests breaks each on purpose.
import server/saved_state { Checks, Tx }
import ./roles
import ./state { State }

pub fn for_building(before: State, after: State, edit tx: Tx) {
  is_superintendent = roles.is_superintendent(tx.role)

  only_own_name = after.names.all_changes(before.names, (user_id, _, _) => user_id == tx.user_id)
  kept_names = tx.keeps_rule(
    "only a superintendent sets someone else's name",
    only_own_name or is_superintendent,
  )
  proved require kept_names

  is_unchanged = after.apartments.all_changes(before.apartments, (_, _, _) => false)
    and after.homes.all_changes(before.homes, (_, _, _) => false)
  kept_building = tx.keeps_rule(
    "only a superintendent changes the apartments, or who lives in them",
    is_unchanged or is_superintendent,
  )
  proved require kept_building
}

pub fn homes_exist(before: State, after: State, edit checks: Checks) {
  State { apartments, homes, .. } = after
  moved_into_real_ones = homes.all_new_values(before.homes, id => id, id => apartments.has(id))
  removed_vacant_ones = apartments.all_changes(before.apartments, (id, _, _) => {
    apartments.has(id) or homes.count_by(it => it.apartment, id) == 0
  })

  kept_homes = checks.keeps_rule(
    "nobody lives in an apartment that doesn't exist",
    moved_into_real_ones and removed_vacant_ones,
  )
  proved require kept_homes
}
