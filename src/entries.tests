import tasks
import server/scenarios
import ./account { applied, joined, signed_in }
import ./helpers { disable, enable, entrant_names, list_item }
import ./main { play }
import ./people { id_of }

with scenarios

test "a member has one entry however often they press, and withdraws only their own" {
  play(() => {
    (ann, bo, flask) = (joined("ann"), joined("bo"), list_item(signed_in("steward"), "Flask"))
    for member in [copy bo, copy ann, copy bo] { member.send(Server.entries.enter(flask)) }
    expect entrant_names(ann, flask) == ["bo", "ann"]
    for _ in 0..2 { bo.send(Server.entries.withdraw(flask)) }
    expect entrant_names(ann, flask) == ["ann"]
  })
}

test "members who enter at the same moment are all in" {
  play(() => {
    flask = list_item(signed_in("steward"), "Flask")
    members = ["ann", "bo", "cy"].map(name => joined(name))
    _ = tasks.map_index(members.size, i => members[i].post_call(Server.entries.enter(flask)))
    expect entrant_names(members[0], flask).sorted() == ["ann", "bo", "cy"]
  })
}

test "neither the steward nor a newcomer can enter, and nobody can for what isn't listed" {
  play(() => {
    steward = signed_in("steward")
    entering = Server.entries.enter(list_item(steward, "Flask"))
    expect steward.send(entering) fails e and e.message.starts_with("The steward can't")
    expect applied("mal").send(entering) fails e and e.code == "waiting"
    expect joined("ann").send(Server.entries.enter(2)) fails e and e.kind is :not_found
  })
}

test "an entry doesn't count while its member is disabled" {
  play(() => {
    (steward, ann) = (signed_in("steward"), joined("ann"))
    (flask, ann_id) = (list_item(steward, "Flask"), id_of(steward, "ann"))
    ann.send(Server.entries.enter(flask))
    expect steward.send(Server.people.set_role(ann_id, :waiting)) fails e and e.kind is :invalid
    disable(steward, "ann")
    expect entrant_names(steward, flask).is_empty()
    enable(steward, "ann")
    expect entrant_names(steward, flask) == ["ann"]
  })
}

test "entrants come earliest first, and those who entered at the same moment go by id" {
  var db = State {}
  for (id, delay) in [("di", 1s), ("ann", 2s), ("cy", 0s), ("bo", 1s)] {
    db.people.insert(id, state.Person { name: "Someone" })
    db.entries.insert((1, id), Moment.epoch() + delay)
  }

  expect entrants(db, 1) == ["cy", "bo", "di", "ann"]
}
