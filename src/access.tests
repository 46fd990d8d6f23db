// Rule 1 in NOTES.md: who sees the register, and who sees email addresses.
import calls { Seen }
import codec
import server/access_test { Customer }
import server/scenarios { Reply, TestClient, anonymous }
import server/two_worlds
import ./crew { Actor, hire, id_of, signed_in }
import ./importing
import ./main { play }
import ./people

// This fails if a user can see or change what's another's, or use what's only for staff. It finds
// each export by itself. What the whole team shares is listed here.
test "each route keeps users apart" with scenarios {
  set_time_limit(5m)
  access_test.run(play, set_up_users, [
    :shared("/_calls/account/join"),
    :shared("/_calls/reset/*"),
    :shared("/_calls/items/*"),
    :shared("/_calls/register/*"),
    :shared("/_calls/reviews/*"),
    :shared("/_calls/signing_on/*"),
    :shared("/_calls/history/*"),
    :shared("/_calls/revisions/*"),
    :shared("/_calls/desk/*"),
    :shared("/_calls/matrix/*"),
    :shared("/register.csv"),
    :shared("/_calls/team/*"),
  ])
}

// two_worlds can't make up a file with its preview, so this gives it a call to copy.
fn try_importing(lead: TestClient, outsiders: [TestClient]) {
  file = codec.base64("Item\nHLR-1")
  call = Server.importing.confirm(file, Seen.of(lead.send(Server.importing.preview(file))))
  for outsider in outsiders {
    expect outsider.send(call) fails e and e.kind is :forbidden | :signed_out
  }
}

// The first test lets a `:shared` route send anything. This one plays a scene twice, changing only
// a secret, and fails if any route then sends an outsider something different.
test "only staff can tell what a member's email address is" with scenarios {
  set_time_limit(5m)
  two_worlds.run(play, worlds => {
    (admin, bo) = (signed_in("admin"), hire("bo", "Bo").client)
    try_importing(admin, [bo, anonymous()])
    _ = worlds.secretly_either(
      owner: admin,
      outsiders: [bo, anonymous()],
      () => admin.post_call(Server.people.invite("Ann", "ann@example.com", :engineer)),
      () => admin.post_call(Server.people.invite("Ann", "amy@example.com", :engineer)),
    )
  })
}

// Ann joins with this address, and gets into every list that names people.
fn take_part(login: Str, lead: Actor, colleague: Actor) -> Reply {
  ann = hire(login, "Ann")
  lead.list("HLR-1", [colleague, lead])
  lead.list("TC-1", [ann], source: "HLR-1")
  lead.list("TC-2", [ann, colleague])
  ann.sign_on("TC-2")
  ann.revise("TC-2")
  ann.client.post_call(ann.reviewing("TC-1", :approved))
}

test "nor does an address show once its owner has signed on, revised and reviewed" with scenarios {
  set_time_limit(5m)

  // The outsiders copy the scene's requests, so they would sign in with Ann's own password.
  two_worlds.run(play, except: ["POST /_calls/account/sign_in"], worlds => {
    (lea, bo) = (hire("lea", "Léa", :lead), hire("bo", "Bo"))
    try_importing(lea.client, [bo.client, anonymous()])
    _ = worlds.secretly_either(
      owner: lea.client,
      outsiders: [bo.client, anonymous()],
      () => take_part("ann", lea, bo),
      () => take_part("amy", lea, bo),
    )
  })
}

test "a visitor or a leaver can't tell whether the register has anything in it" with scenarios {
  set_time_limit(5m)
  two_worlds.run(play, worlds => {
    (lea, bo, leaver) = (hire("lea", "Léa", :lead), hire("bo", "Bo"), hire("cy", "Cy", :lead))
    _ = signed_in("admin").send(Server.people.disable(leaver.id, []))
    try_importing(lea.client, [leaver.client, anonymous()])
    _ = worlds.secretly(owner: lea.client, outsiders: [leaver.client, anonymous()], () => {
      lea.list("HLR-1", [bo])
      bo.client.post_call(bo.reviewing("HLR-1", :approved))
    })
  })
}

// List what a lower role may use after `except`, so that a route that's added later is refused too.
const only_for_admins = """
  /_calls/people/* except /_calls/people/list /_calls/people/invite /_calls/people/withdraw
  /_calls/people/disable /_calls/people/enable
  """

const only_for_the_team = """
  /_calls/* except /_calls/account/join /_calls/account/sign_in /_calls/reset/* /_calls/session
  /_calls/sign_out
  """

// This is called for each of two users, on one server. If the test can't make an export work, it
// prints a line to add here, and a release waits for that.
fn set_up_users(name: Str) -> Customer {
  (user, admin) = (hire(name, name), signed_in("admin"))
  signed_out = hire("old-{name}", "old-{name}").client
  expect signed_out.post("/_calls/sign_out", "").status() == 204
  (clerk, leaver) =
    (hire("clerk-{name}", "Clerk {name}", :lead), hire("left-{name}", "Leaver {name}", :lead))
  code = name.upper_ascii()
  clerk.list(code, [user, clerk, leaver])
  clerk.list("TC-{code}", [user, clerk, leaver], source: code)
  user.sign_on("TC-{code}")
  user.revise("TC-{code}")
  clerk.list("SPARE-{code}", [user])
  clerk.import_file("Item\n{code}")  // It changes nothing, so the test can send it again.
  admin.send(Server.people.invite("Newcomer", "new-{name}@example.com", :engineer))
  admin.send(Server.people.withdraw(id_of(admin, "new-{name}")))
  Customer {
    people: [user.client],
    staff: [copy admin, copy clerk.client],  // They may see every user's data.
    staff_only: [
      "/_calls/people/*", "/_calls/listing/*", "/_calls/retiring/*", "/_calls/importing/*",
    ],
    refused: [(signed_out, only_for_the_team), (clerk.client, only_for_admins)],
    leavers: [(leaver.client, admin.new_call(Server.people.disable(leaver.id, [])))],
  }
}
