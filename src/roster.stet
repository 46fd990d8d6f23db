// The register's own record of each person. people.stet keeps it in step with their account.
part of state

pub spec fn State.person(self, id: Str) -> Person? { @people.row(id) }

pub spec fn State.is_called(self, id: Str, name: Str) -> Bool {
  @people.row(id) is some(person) and person.name == name
}

pub fn State.is_active(self, id: Str) -> Bool {
  @people.get(id) is some(person) and person.has_joined and not person.is_disabled
}

pub fn State.is_built_in(self, id: Str) -> Bool { @people.get(id)?.is_built_in == true }

// ## Invitees

pub spec fn State.is_invitee_of(self, id: Text, sender: Str) -> Bool {
  @people.row(id) is some(person) and not person.has_joined and person.invited_by == sender
}

// The ids of those who haven't accepted an invitation that this person was the last to send.
pub fn State.invitees_of(self, sender: Str) -> List<Text> {
  claim every id: Text { result.has(id) == @is_invitee_of(id, sender) }

  @people.all()
    .keys()
    .filter(
      id => @people.get(id) is some(person)
        and not person.has_joined
        and person.invited_by == sender
    )
}

// ## Changing a record

pub fn State.add_person(edit self, id: Str, take person: Person) { @people.insert(id, person) }

// Their account has refused this already if they've joined, since it then has a password.
pub fn State.remove_invitee(edit self, id: Str) {
  if @people.get(id)?.has_joined == true { fail calls.invalid("They have already joined.") }
  @people.remove(id)
}

pub fn State.set_joined(edit self, id: Str) {
  _ = @people.update(id, person => { person.has_joined = true })
}

pub fn State.set_disabled(edit self, id: Str, is_disabled: Bool) {
  _ = @people.update(id, person => { person.is_disabled = is_disabled })
}
