// What leads and admins do to other people's accounts. Each can change those of a lower rank, and
// admins can also demote or disable each other. Nobody can change their own, so an admin is always
// left.
//
// Nothing here sets a password or an address, since whoever can do that can sign in as anyone, and
// read what's private to them. People choose their own passwords, by a link that's mailed to them.
import calls
import fields
import server/backend { After, Staff, Tx, User }
import server/members
import server/password_reset
import ./account { UserName }
import ./account_mail
import ./records
import ./roles { Role }
import ./state { database, State }

// If the role went to whoever joined first, a stranger could take over a new server. If no admin
// can sign in, a new ADMIN_EMAIL adds another, who can then disable the old ones.
pub fn add_first_admin() {
  members.add_admin_from_env_with(
    "ADMIN_EMAIL",
    "ADMIN_PASSWORD",
    database,
    Role.admin.rank(),
    (draft, admin) => {
      draft.state.add_person(admin.id, records.Person {
        name: name_for_admin(draft.state),
        is_built_in: true,
      })
    },
  )
}

fn name_for_admin(db: State) -> UserName {
  var name: UserName = "Admin", number = 1
  while db.is_name_taken(name) {
    number += 1
    name = UserName.of("Admin {number}") else panic("it's short, and isn't blank")
  }

  name
}

pub data Person {
  key id: Text,
  name: Text,
  email: Text,
  role: Role,
  is_invited: Bool,
  is_disabled: Bool,
  may_change: Bool,
  last_reviewer_of: List<Text>,
}

pub Person is fields.Fields

export query list(staff: Staff) -> List<Person> {
  (db, user) = (database.state(), User.of_staff(staff))
  held = items_by_last_reviewer(db, user)
  database.members().list().items.map(member => Person {
    id: member.id,
    name: db.name_of(user, member.id),
    last_reviewer_of: held.get(member.id) else [],
    email: member.name,
    role: roles.with_rank(member.role),
    is_invited: member.invited,
    is_disabled: member.disabled,
    may_change: member.role < staff.role
      or (member.role == staff.role and staff.role >= Role.admin.rank() and member.id != staff.id),
  })
}

fn items_by_last_reviewer(db: State, user: User) -> Map<Text, List<Text>> {
  // So a lead who is about to disable someone is told of each item that would be left with nobody.
  claim if succeeds and db.is_valid() {
    every code: Text, id: Text {
      if db.is_last_reviewer(id, code) { result.get(id) is some(codes) and codes.has(code) }
    }
  }

  var held = Map<Text, List<Text>>()
  listed = db.codes(user)
  for at, code in listed {
    invariant every done in listed[..at] {
      every id: Text {
        if db.is_valid() and db.is_last_reviewer(id, done) {
          held.get(id) is some(codes) and codes.has(done)
        }
      }
    }

    if db.last_reviewer(user, code) is some(id) { held.get_or_insert(id, []).push(code) }
  }

  held
}

// Adds a member, and mails them a link. Until they've used it, inviting them again sends a new one.
// Checking the mail settings needs a port, which a transaction can't use. So this returns `After`,
// and Invitation's `save` is the transaction.
export mutation invite(_: Staff, name: UserName, email: Text, role: Role) -> After<Invitation, ()> {
  account_mail.check_can_send()
  After(Invitation { name, email, role })
}

data Invitation { name: UserName, email: Text, role: Role }

Invitation is backend.Change {
  fn save(self, staff: Staff, edit db: State, edit tx: Tx) {
    if @role is not :engineer { roles.check_at_least(staff.role, :admin) }
    member = password_reset.invite(edit tx, @email, members.as_staff(staff), database)
    members.set_role(edit tx, member.id, @role.rank(), members.as_staff(staff), database)
    db.remove_invitee(member.id)  // They may have been invited before.
    if db.is_name_taken(@name) {
      fail calls.invalid(
        "Someone already has that name. If this is another person, add an initial.",
        field: "name",
      )
    }

    db.add_person(member.id, records.Person {
      name: @name,
      has_joined: false,
      invited_by: tx.user_id,
    })
  }
}

// Removes someone who hasn't accepted, which ends their link and frees their address.
export mutation withdraw(staff: Staff, edit db: State, edit tx: Tx, id: Text) {
  members.withdraw_invitation(edit tx, id, members.as_staff(staff), database)
  db.remove_invitee(id)
}

pub data Invitee { name: Text, email: Text }

// This person's invitees are gone, and everyone else is as they were.
spec fn loses_just_invitees_of(sender: Str, before: State, after: State) -> Bool {
  every id: Text {
    if before.is_invitee_of(id, sender) {
      after.person(id) is none
    } else {
      after.person(id) == before.person(id)
    }
  }
}

// An invitation is sent on its sender's authority, and so ends with it (rule 2 in NOTES.md).
fn withdraw_sent_by(staff: Staff, edit db: State, edit tx: Tx, sender: Str) -> List<Invitee> {
  claim if succeeds { loses_just_invitees_of(sender, old db, db) }

  var withdrawn = List<Invitee>()
  invitees = db.invitees_of(sender)
  spec start = db
  for at, id in invitees {
    invariant every other: Text {
      if invitees[..at].has(other) {
        db.person(other) is none
      } else {
        db.person(other) == start.person(other)
      }
    }

    member = tx.members.get(id) else panic("an invitee has an account")
    withdrawn.push(Invitee { name: db.name_of(User.of_staff(staff), id), email: member.name })

    members.withdraw_invitation(edit tx, id, members.as_staff(staff), database)
    db.remove_invitee(id)
  }

  withdrawn
}

// Returns those whose invitations it has withdrawn.
export mutation set_role(
  staff: Staff,
  edit db: State,
  edit tx: Tx,
  id: Text,
  role: Role,
) -> List<Invitee> {
  claim if succeeds and (old tx).members.get(id) is some(was) and role.rank() < was.role {
    loses_just_invitees_of(id, old db, db)
  }

  roles.check_at_least(staff.role, :admin)
  is_lowered = tx.members.get(id) is some(member) and role.rank() < member.role
  members.set_role(edit tx, id, role.rank(), members.as_staff(staff), database)
  if is_lowered { withdraw_sent_by(staff, edit db, edit tx, id) } else { [] }
}

// For someone who has left. They're signed out and can't sign in, and their rows stay. `warned_of`
// has the items that the lead was told would be left with nobody. Returns those whose invitations
// it has withdrawn.
export mutation disable(
  staff: Staff,
  edit db: State,
  edit tx: Tx,
  id: Text,
  warned_of: List<Text>,
) -> List<Invitee> {
  claim if succeeds and (old db).is_valid() {
    every code: Text {
      if (old db).is_last_reviewer(id, code) { warned_of.has(code) }
    }
  }

  members.disable(edit tx, id, members.as_staff(staff), database)
  user = User.of_staff(staff)
  (held, warned) = (items_by_last_reviewer(db, user).get(id) else [], Set.of(warned_of))
  if held.first_where(code => not warned.has(code)) is some(code) {
    fail calls.invalid(
      "{db.name_of(user, id)} wasn't disabled, since they've just become the last reviewer of {code}. To go ahead, disable them again."
    )
  }

  db.set_disabled(id, true)
  withdraw_sent_by(staff, edit db, edit tx, id)
}

export mutation enable(staff: Staff, edit db: State, edit tx: Tx, id: Text) {
  members.enable(edit tx, id, members.as_staff(staff), database)
  db.set_disabled(id, false)
}
