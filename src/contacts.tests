import random
import ./helpers { contact, with_ages }

// Node 0's list, with three places and an age limit of 10.
pub fn list_of(contacts: [Contact]) -> ContactList {
  var list = ContactList(0, 3, 10)
  list.merge(contacts, [])
  list
}

test "a list turns away its owner, duplicates, stale contacts and what doesn't fit" {
  list = list_of([
    contact(0, 1),
    contact(1, 5),
    contact(1, 2),
    contact(2, 10),
    contact(3, 9),
    contact(4, 0),
    contact(5, 0),
  ])
  expect with_ages(list.contacts) == [(1, 5), (3, 9), (4, 0)]
}

test "free places are filled before a contact that was given away is replaced" {
  var list = list_of([contact(1, 1), contact(2, 2)])
  list.merge([contact(3, 3)], [1])
  expect with_ages(list.contacts) == [(1, 1), (2, 2), (3, 3)]

  // Node 9 was given away too, but has left the list since.
  list.merge([contact(4, 4), contact(5, 5)], [9, 1])
  expect with_ages(list.contacts) == [(4, 4), (2, 2), (3, 3)]
}

test "an address that goes both ways stays, at the age that it had" {
  var list = list_of([contact(1, 9), contact(2, 2), contact(3, 3)])
  list.merge([contact(4, 4), contact(1, 0)], [1, 2])
  expect with_ages(list.contacts) == [(1, 9), (4, 4), (3, 3)]
}

test "what was given first is replaced first" {
  var list = list_of([contact(1, 1), contact(2, 2), contact(3, 3)])
  list.merge([contact(4, 4)], [2, 3])
  expect with_ages(list.contacts) == [(1, 1), (4, 4), (3, 3)]
}

test "a contact is retired once it reaches the age limit" {
  var list = list_of([contact(1, 8), contact(2, 9)])
  list.grow_older()
  expect with_ages(list.contacts) == [(1, 9)]
}

test "the first of equally old contacts is the oldest" {
  expect list_of([]).oldest() is none
  expect list_of([contact(1, 2), contact(2, 7), contact(3, 7)]).oldest() == 2
}

test "a pick has as many different contacts as it can, but none that's excluded" (seed: u32) {
  var rng = random.new(seed)
  list = list_of([contact(1, 1), contact(2, 2), contact(3, 3)])
  expect list.pick(5, [2], edit rng).map(picked => picked.address).sorted() == [1, 3]
  expect list.pick(2, [9], edit rng).size == 2
}
