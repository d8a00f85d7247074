import server/scenarios
import ./account { joined, signed_in }
import ./main { play }

pub fn details(name: Str, floor: Int, position: Int) -> Details {
  Details { name, place: Place { floor, position } }
}

test "two apartments can't have the same place or the same name" with scenarios {
  play(() => {
    admin = signed_in("admin")
    _ = admin.send(Server.building.add(details("2A", 2, 1)))
    expect admin.send(Server.building.add(details("2B", 2, 1))) fails e
      and e.message == "2A is already at position 1 on that floor."
    expect admin.send(Server.building.add(details(" 2a", 2, 2))) fails e
      and e.message == "There's already an apartment called 2A."

    _ = admin.send(Server.building.add(details("1B", 1, 2)))
    expect admin.send(Server.building.homes()).map(home => Text(home.name)) == ["1B", "2A"]
  })
}

test "only the superintendent adds an apartment" with scenarios {
  play(() => {
    expect joined("ann").send(Server.building.add(details("2A", 2, 1))) fails e
      and e.kind is :forbidden
  })
}
