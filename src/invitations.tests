// Runs random histories of inviting, accepting, disabling and giving roles, and checks after each
// step just which invitations are still waiting. In the end it tries every link that was mailed.
// That's rule 2 in NOTES.md.
import random
import server/scenarios { TestClient, kill, start }
import ./account { UserName }
import ./crew { accept, hire, invite_as, signed_in }
import ./main { play }
import ./people
import ./roles { Role }

data Sender { login: Text, id: Text, client: TestClient, role: Role, is_disabled: Bool = false }

// `sender` is a place in the list of senders.
data Invited { name: UserName, sender: Int, code: Text }

data Office { admin: TestClient, senders: List<Sender>, waiting: List<Invited> = [] }

const guests: List<UserName> = ["Paul", "Quentin", "Rose", "Sam", "Tom", "Yves"]

// Only an admin gives a role, and nobody can send an equal's or a superior's invitation again.
fn Office.invite(edit self, sender: Int, name: UserName, role: Role) -> Text? {
  Sender { client, role: own, is_disabled, .. } = @senders[sender]
  if is_disabled or own is :engineer { return none }
  everyone = @admin.send(Server.people.list())
  if everyone.any(it => it.name == name and not (it.is_invited and it.role.rank() < own.rank())) {
    return none
  }

  code = invite_as(client, name, if own is :admin { role } else { :engineer })
  @waiting.retain(it => it.name != name)
  @waiting.push(Invited { name, sender, code })
  code
}

fn Office.give_role(edit self, sender: Int, role: Role) {
  _ = @admin.send(Server.people.set_role(@senders[sender].id, role))
  if role.rank() < @senders[sender].role.rank() { @waiting.retain(it => it.sender != sender) }
  @senders[sender].role = role
}

fn Office.disable(edit self, sender: Int) {
  _ = @admin.send(Server.people.disable(@senders[sender].id, []))
  @waiting.retain(it => it.sender != sender)
  @senders[sender].is_disabled = true
}

fn Office.enable(edit self, sender: Int) {
  @admin.send(Server.people.enable(@senders[sender].id))
  @senders[sender].client = signed_in(@senders[sender].login)
  @senders[sender].is_disabled = false
}

fn new_sender(login: Str, role: Role) -> Sender {
  hired = hire(login, login, role)
  Sender { login, id: hired.id, client: hired.client, role }
}

test "a link works just if it's the newest, and its sender hasn't since been disabled or demoted"
    with scenarios {
  set_time_limit(2m)
  var rng = random.new(u64(each(1..=6)))
  play(() => {
    senders = [new_sender("lea", :lead), new_sender("xavier", :admin), new_sender("una", :admin)]
    var office = Office { admin: signed_in("admin"), senders }, mailed = List<Text>()
    for step in 0..40 {
      (sender, role) = (rng.below(senders.size), Role.all[rng.below(Role.all.size)])
      match rng.below(12) {
        _ if office.senders[sender].is_disabled and rng.below(3) > 0 => office.enable(sender)
        0 | 1 | 2 => office.give_role(sender, role)
        3 => office.disable(sender)
        4 => if office.waiting.pop() is some(newest) { accept(newest.code) }
        else => if office.invite(sender, guests[rng.below(guests.size)], role) is some(code) {
          mailed.push(code)
        }
      }

      if step == 20 {
        kill()
        start([])
      }

      shown = office.admin.send(Server.people.list()).filter(it => it.is_invited)
      expect shown.map(it => it.name).sorted() == office.waiting.map(it => Text(it.name)).sorted()
    }

    for code in mailed {
      expect (accept(code) fails _) == not office.waiting.any(it => it.code == code)
    }
  })
}
