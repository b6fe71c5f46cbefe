fn machines_up_to(last: Int) -> List<Machine> { List.filled_by(last, index => index + 1) }

// Each letter is the rack of one machine, counting from 1, and a dot is a machine with none.
fn racks_from(letters: Str) -> Racks {
  var racks = Racks()
  for index, letter in letters.char_list() {
    racks.add([index + 1], if letter == '.' { none } else { "{letter}" })
  }

  racks
}

const no_racks = racks_from(".........")

test "nine machines form six groups in which no pair meets twice" {
  var groups = List<Trio>()
  for _ in 0..6 {
    groups.push(Seating(machines_up_to(9), no_racks, groups).new_group([]) else panic("no group"))
  }

  expect groups
    == [Trio(1, 2, 3), Trio(4, 5, 6), Trio(7, 8, 9), Trio(1, 4, 7), Trio(2, 5, 8), Trio(3, 6, 9)]
}

test "a mended group keeps its survivors, and adds a stranger with few seats" {
  seating = Seating(machines_up_to(7), no_racks, [
    Trio(1, 3, 4),
    Trio(4, 5, 6),
    Trio(3, 5, 7),
    Trio(3, 4, 5),
  ])
  expect seating.new_group([1, 2]) == Trio(1, 2, 6)
}

test "every trio is found before the choices run out" {
  count = each(0..=6)
  var groups = List<Trio>()
  while Seating(machines_up_to(count), no_racks, groups).new_group([1]) is some(group) {
    groups.push(group)
  }

  expect groups.size == [0, 0, 0, 1, 4, 10, 20][count]
  expect Set.of(groups).size == groups.size
}

test "a newcomer takes a seat from the busiest machine, until seats are even" {
  expect Seating(machines_up_to(6), no_racks, [Trio(1, 2, 3), Trio(1, 4, 5)]).next_handover()
    == Handover { before: Trio(1, 2, 3), after: Trio(2, 3, 6) }
  expect Seating(machines_up_to(7), no_racks, [Trio(2, 3, 6), Trio(1, 4, 5)]).next_handover()
    is none
  expect Seating([], no_racks, []).next_handover() is none
}

test "a handover never makes a group that exists" {
  groups = [Trio(1, 2, 3), Trio(1, 2, 4), Trio(1, 3, 4), Trio(2, 3, 5)]
  expect Seating(machines_up_to(5), no_racks, groups).next_handover()
    == Handover { before: Trio(1, 2, 4), after: Trio(2, 4, 5) }
}

test "every allowed trio is found before the choices run out, and no other" {
  racks = racks_from("aab.b")
  var groups = List<Trio>()
  while Seating(machines_up_to(5), racks, groups).new_group([1, 2]) is some(group) {
    groups.push(group)
  }

  expect groups.sorted() == [Trio(1, 3, 4), Trio(1, 4, 5), Trio(2, 3, 4), Trio(2, 4, 5)]
}

test "a mended group takes its new member from another rack, however busy" {
  racks = racks_from("abaabbc")
  expect Seating(machines_up_to(7), racks, [Trio(3, 5, 7)]).new_group([1, 2]) == Trio(1, 2, 7)
}

test "a seat isn't handed to a machine whose rack is in that group already" {
  racks = racks_from("abcdeb")
  expect Seating(machines_up_to(6), racks, [Trio(1, 2, 3), Trio(1, 4, 5)]).next_handover()
    == Handover { before: Trio(1, 4, 5), after: Trio(4, 5, 6) }
}

test "when the idlest machine can't have a seat, the next one gets it" {
  // Machine 5 has none, but its rack is in both groups.
  racks = racks_from("abcdbe")
  groups = [Trio(1, 2, 3), Trio(1, 2, 4)]
  expect Seating(machines_up_to(6), racks, groups).next_handover()
    == Handover { before: Trio(1, 2, 3), after: Trio(2, 3, 6) }
}

test "in equal racks, a seat that can't be handed straight to an idle machine takes a detour" {
  // Machine 7 has two seats and machine 1 has none, but rack a is in both of 7's groups.
  racks = racks_from("aaabbbcccddd")
  groups = [Trio(2, 7, 11), Trio(3, 4, 7), Trio(5, 9, 10), Trio(6, 8, 12)]
  var seating = Seating(machines_up_to(12), racks, groups), moves = 0
  expect seating.next_handover() is none
  while seating.next_detour() is some(handover) {
    seating.hand_over(handover)
    moves += 1
  }

  expect moves == 2 and seating.seats.all((_, held) => held.size == 1)
}

test "the count of meetings keeps up as groups are formed and seats change hands" {
  racks = racks_from(each(".........", "aaabbbccc", "aaaaab..c"))
  var seating = Seating(machines_up_to(9), racks, [Trio(1, 6, 9)])
  for _ in 0..each(0..20) { seating.add(seating.new_group([1]) else panic("no group")) }
  while seating.next_handover() is some(handover) { seating.hand_over(handover) }

  for a in 1..=9 {
    for b in machines_up_to(9).filter(other => other != a) {
      shared = seating.groups.count(group => group.has(a) and group.has(b))
      expect seating.times_met(a, [b]) == shared
    }
  }
}
