// The short list of other nodes that one node knows.
import random
import ./numbers { Positive }

pub type Address = Size

// The age is at least the number of ticks since the address's owner gave it out. That was at the
// true tick `given_at`, which goes with each copy, and which no node can read.
pub data Contact { address: Address, age: Size, given_at: ProofOnly<Int> = proof_only(0) }

pub type ContactList {
  pub readonly owner: Address,
  pub readonly limit: Positive,
  pub readonly max_age: Size,
  pub readonly contacts: List<Contact>,
}
  claim @contacts.size <= @limit
  claim every contact in @contacts { contact.address != @owner }
  claim @contacts.all_distinct(contact => contact.address)
  claim every contact in @contacts { contact.age < @max_age }
  claim every method {
    @owner == old @owner and @limit == old @limit and @max_age == old @max_age
  }

pub fn ContactList.new(owner: Address, limit: Positive, max_age: Size) -> ContactList {
  ContactList { owner, limit, max_age, contacts: [] }
}

pub fn ContactList.has(self, address: Address) -> Bool {
  @contacts.any(contact => contact.address == address)
}

pub fn ContactList.oldest(self) -> Address? {
  claim (result is none) == @contacts.is_empty()
  claim if result is some(address) {
    any chosen in @contacts {
      chosen.address == address and every other in @contacts { other.age <= chosen.age }
    }
  }

  @contacts.max_by(contact => contact.age)?.address
}

// Chooses up to `count` contacts at random.
pub fn ContactList.pick(
  self,
  count: Size,
  excluded: [Address],
  edit rng: random.Rng,
) -> List<Contact> {
  claim result.size <= count
  claim every contact in result { @contacts.has(contact) and not excluded.has(contact.address) }

  var others = @contacts.filter(contact => not excluded.has(contact.address))
  var picked = List<Contact>()
  while picked.size < count and not others.is_empty() {
    picked.push(others.swap_remove(rng.below(others.size)))
  }

  picked
}

pub fn ContactList.remove(edit self, address: Address) {
  claim @contacts == (old @contacts).filter(contact => contact.address != address)
  claim @contacts.size == old @contacts.size - if (old self).has(address) { 1 } else { 0 }

  @contacts.retain(contact => contact.address != address)
}

// Makes every contact this many ticks older, and retires those that reach the age limit.
pub fn ContactList.grow_older(edit self, ticks: Size = 1) {
  claim every contact in @contacts {
    any before in old @contacts {
      contact.address == before.address
        and contact.age == before.age + ticks
        and contact.given_at == before.given_at
    }
  }

  claim every before in old @contacts { before.age + ticks >= @max_age or @has(before.address) }

  max_age = @max_age
  @contacts.retain(contact => contact.age + ticks < max_age)
  for edit contact in @contacts { contact.age += ticks }
}

// Takes in contacts in order, first into free places and then in place of those in `given`, which
// went to the other node. An address that's already here keeps its age.
pub fn ContactList.merge(edit self, received: [Contact], given: [Address]) {
  // No contact is made up, and no age is changed.
  claim every contact in @contacts { (old @contacts).has(contact) or received.has(contact) }
  claim every contact in @contacts {
    if (old self).has(contact.address) { (old @contacts).has(contact) }
  }

  // A contact only leaves if it was given away, and another takes its place.
  claim every before in old @contacts { given.has(before.address) or @contacts.has(before) }
  claim @contacts.size >= old @contacts.size

  // While there's room, nothing is replaced, and nothing of use is turned away.
  claim if @contacts.size < @limit { @contacts[..old @contacts.size] == old @contacts }
  claim @contacts.size == @limit or every contact in received {
    contact.address == @owner or contact.age >= @max_age or @has(contact.address)
  }

  // The first one gets a place if any is free.
  claim if old @contacts.size < @limit and received.first() is some(first) {
    first.address == @owner or first.age >= @max_age or @has(first.address)
  }

  // An address that went both ways stays, or both nodes might drop it.
  var spare = given.filter(address => not received.any(contact => contact.address == address))

  // The other node takes them in from the first, so those are the ones to give up first.
  spare.reverse()
  for contact in received {
    invariant every address in spare {
      given.has(address) and every other in received { other.address != address }
    }

    invariant every before in old @contacts {
      @contacts.has(before)
        or given.has(before.address) and every other in received { other.address != before.address }
    }

    if contact.address == @owner or contact.age >= @max_age or @has(contact.address) { continue }
    if @contacts.size < @limit {
      @contacts.push(contact)
    } else if next_place(@contacts, edit spare) is some(place) {
      @contacts[place] = contact
    }
  }
}

// Finds the place of a spare address, and uses that address up. Some may have left the list since
// they were given away.
fn next_place(contacts: [Contact], edit spare: List<Address>) -> Int? {
  claim every address in spare { (old spare).has(address) }
  claim if result is some(place) {
    0 <= place < contacts.size and (old spare).has(contacts[place].address)
  }

  while spare.pop() is some(address) {
    if contacts.find_where(contact => contact.address == address) is some(place) { return place }
  }

  none
}
