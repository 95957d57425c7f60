// The lists that failed nodes leave behind with --keep-contacts, to reload if they come back.
import ./contacts { Address, Contact, ContactList }

// A list as it was when its node failed, at the tick `saved_at`.
pub data SavedList { list: ContactList, saved_at: Size }

// Only a list that may still hold someone is kept, since each round goes through them all.
pub type SavedLists { pub readonly by_owner: Map<Address, SavedList> }

// Returns what a node would reload at the tick `now`. The time that it was down counts, or else its
// contacts would look younger than they are, and the dead could outlast the age limit.
pub fn SavedList.as_of(self, now: Size) -> ContactList {
  require @saved_at <= now
  claim result.owner == @list.owner
    and result.limit == @list.limit
    and result.max_age == @list.max_age
  claim is_left_after(result.contacts, @list, now - @saved_at)

  var list = @list
  list.grow_older(now - @saved_at)
  list
}

pub fn SavedLists.new() -> SavedLists { SavedLists { by_owner: Map() } }

pub fn SavedLists.save(edit self, list: ContactList, now: Size) {
  if not list.contacts.is_empty() { @by_owner[list.owner] = SavedList { list, saved_at: now } }
}

// Removes a node's list, if it has one, and returns what's left of it.
pub fn SavedLists.withdraw(edit self, owner: Address, now: Size) -> ContactList? {
  saved = try @by_owner.swap_remove(owner)
  saved.as_of(now)
}

// A list that has been saved for the age limit has nobody left to reload.
pub fn SavedLists.drop_expired(edit self, now: Size) {
  @by_owner.retain((_, saved) => now - saved.saved_at < saved.list.max_age)
}

// Says that `left` has just those of a list's contacts that last for this many ticks, each older by
// exactly that.
pub spec fn is_left_after(left: [Contact], list: ContactList, ticks: Int) -> Bool {
  (every contact in left {
    any before in list.contacts {
      contact.address == before.address
        and contact.age == before.age + ticks
        and contact.given_at == before.given_at
    }
  })
    and every before in list.contacts {
      (before.age + ticks < list.max_age) == left.any(contact => contact.address == before.address)
    }
}
