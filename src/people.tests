import test_tabs { BrowserTab, css, open_tab, wait }
import server/scenarios { anonymous, checkpoint, kill, start }
import ./crew {
  accept, built_in_admin, crew, hire, id_of, invite_as, mailed_code, race, signed_in,
  with_derived_test,
}
import ./main { play }
import ./people
import ./programme { programme }
import ./reset
import ./team

test "an admin invites someone as a lead, demotes them, and disables them"
    with scenarios, test_tabs {
  play(() => {
    (office, since) = (signed_in("admin").open_tab("/account"), checkpoint())
    office.click("People")
    office.type("Their name", "ann")
    office.type("Their email", "ann@example.com")
    office.type("Their role", "lead")
    office.click("Invite")
    accept(mailed_code("ann", since))

    ann = signed_in("ann")
    expect ann.send(Server.people.list()).size == 2
    for button in ["Manage ann@example.com", "Make engineer"] { office.click(button) }
    expect ann.send(Server.people.list()) fails e and e.kind is :forbidden
    for button in ["Manage ann@example.com", "Disable", "Disable their account"] {
      office.click(button)
    }

    expect ann.send(Server.people.list()) fails e and e.kind is :signed_out
  })
}

test "leads can't give a role, or change their equals or an admin" with scenarios {
  play(() => {
    (ann, _) = (hire("ann", "Ann", :lead).client, hire("bo", "Bo", :lead))
    inviting = Server.people.invite("cy", "cy@example.com", :lead)
    expect ann.send(inviting) fails e and e.kind is :forbidden
    for person in ann.send(Server.people.list()) {
      expect ann.send(Server.people.disable(person.id, [])) fails e and e.kind is :forbidden
    }
  })
}

test "an admin can disable another, even the first, but not themselves" with scenarios {
  play(() => {
    (ann, first) = (hire("ann", "Ann", :admin), signed_in("admin"))
    _ = ann.client.send(Server.people.disable(id_of(ann.client, "admin"), []))
    expect first.send(Server.people.list()) fails e and e.kind is :signed_out
    expect ann.client.send(Server.people.disable(ann.id, [])) fails e and e.kind is :forbidden
  })
}

test "a lead is warned before they disable a last reviewer" with scenarios, test_tabs {
  play(() => {
    lea = programme().0
    tab = lea.open("/people")
    expect tab.texts(css("tbody .code")) == ["HLR-9", "TC-101"]
    for button in ["Manage chloe@example.com", "Disable"] { tab.click(button) }
    expect tab.has_text(css("dialog"), "Nobody will be left to review HLR-9 and TC-101")
    tab.click("Disable their account")
    expect lea.summary("HLR-9").cover is :nobody
    expect tab.texts(css("tbody .code")) == ["HLR-10"]
    for button in ["Manage chloe@example.com", "Enable"] { tab.click(button) }
    expect lea.summary("HLR-9").cover is :one
  })
}

test "someone can be invited again, but nobody else can take their name" with scenarios {
  play(() => {
    admin = signed_in("admin")
    for _ in 0..2 {
      admin.send(Server.people.invite("Anne Roux", "anne@example.com", :engineer))
    }

    expect admin.send(Server.people.invite("anne ROUX", "other@example.com", :engineer)) fails e
      and e.message.starts_with("Someone already has that name.")
    expect admin.send(Server.people.list()).size == 2
  })
}

test "an invitation can be withdrawn, which frees its name, but not once it's accepted"
    with scenarios {
  play(() => {
    admin = signed_in("admin")
    admin.send(Server.people.invite("Anne", "wrong@example.com", :engineer))
    admin.send(Server.people.withdraw(id_of(admin, "wrong")))
    anne = hire("anne", "Anne")
    expect admin.send(Server.people.withdraw(anne.id)) fails e and e.kind is :invalid
    expect admin.send(Server.people.invite("Annie", "anne@example.com", :engineer)) fails e
      and e.kind is :invalid
    expect anne.client.send(Server.account.my_name()) == "Anne"
  })
}

test "an admin who is added by a later ADMIN_EMAIL gets a name of their own" with scenarios {
  play(() => {
    _ = hire("ann", "admin 2")
    kill()
    start(["ADMIN_EMAIL=second@example.com"])
    expect signed_in("second").send(Server.account.my_name()) == "Admin 3"
    expect signed_in("admin").send(Server.account.my_name()) == "Admin"
  })
}

test "a disabled invitee can't get in by their link, or by being invited again" with scenarios {
  play(() => {
    (admin, since) = (signed_in("admin"), checkpoint())
    admin.send(Server.people.invite("Bo", "bo@example.com", :engineer))
    code = mailed_code("bo", since)
    _ = admin.send(Server.people.disable(id_of(admin, "bo"), []))
    expect admin.send(Server.people.invite("Bo", "bo@example.com", :engineer)) fails e
      and e.code == "taken"
    expect accept(code) fails e and e.code == "bad-link"
    expect admin.send(Server.team.active()).is_empty()
  })
}

test "a lead is asked again if someone becomes a last reviewer while the dialog is open"
    with scenarios, test_tabs {
  play(() => {
    (lea, anne, bruno, _) = crew()
    lea.list("HLR-1", [anne, bruno])
    tab = lea.open("/people")
    for button in ["Manage bruno@example.com", "Disable"] { tab.click(button) }
    anne.sign_on("HLR-1")
    wait(5s)
    tab.click("Disable their account")
    expect lea.summary("HLR-1").independent == ["Bruno"]
  })
}

// The ways in which an item can come to depend on one person.
type Narrowing = sign_on | sign_on_to_source | unqualify | disable_other | list

test "no item loses its last reviewer unless the dialog that the lead confirmed named it"
    with scenarios, test_tabs {
  set_time_limit(2m)
  (narrowing, moment) = (each(Narrowing.all), each("before", "while asked", "in flight"))
  play(() => {
    (lea, anne, bruno, chloe) = crew()
    lea.list("HLR-1", [bruno])
    lea.list("HLR-2", [chloe])
    if narrowing is not :list { lea.list("TC-1", [anne, bruno], source: "HLR-2") }
    tab = lea.open("/people")
    if moment != "before" { ask_to_disable(tab, "bruno") }
    if moment == "in flight" {
      tab.set_network(:late_request(5s))
      tab.click("Disable their account")
    }

    match narrowing {
      :sign_on => anne.sign_on("TC-1")
      :sign_on_to_source => anne.sign_on("HLR-2")
      :unqualify => lea.qualify("TC-1", [bruno])
      :disable_other => lea.disable(anne)
      :list => lea.list("TC-1", [bruno])
    }

    tab.set_network(:ok)
    wait(10s)
    if moment == "while asked" { tab.click("Disable their account") }
    if moment != "before" {
      expect lea.summary("TC-1").independent == ["Bruno"]
      expect tab.screen().contains("Bruno wasn't disabled")
    }

    ask_to_disable(tab, "bruno")
    expect tab.has_text(css("dialog"), "Nobody will be left to review HLR-1 and TC-1")
    tab.click("Disable their account")
    expect bruno.client.send(Server.account.my_name()) fails e and e.kind is :signed_out
  })
}

fn ask_to_disable(tab: BrowserTab, login: Str) {
  for button in [Text("Manage {login}@example.com"), "Disable"] { tab.click(button) }
}

test "nobody is given someone's name with an extra space in it" with scenarios {
  play(() => {
    _ = hire("anne", "Anne Roux")
    inviting = Server.people.invite("Anne  Roux", "other@example.com", :engineer)
    expect signed_in("admin").send(inviting) fails e
      and e.message.starts_with("Someone already has that name.")
  })
}

test "Le Goff is one name however its words are joined, and LeGoff is another" with scenarios {
  play(() => {
    (lea, _) = (with_derived_test().0, hire("yann", "Yann Le Goff"))
    inviting = Server.people.invite("yann  le-goff", "other@example.com", :engineer)
    expect lea.client.send(inviting) fails e
      and e.message.starts_with("Someone already has that name.")
    lea.client.send(Server.people.invite("Yann LeGoff", "other@example.com", :engineer))

    shown = lea.preview("Item;Qualified\nTC-1;YANN LE-GOFF")
    expect shown.problems.is_empty() and shown.changes.map(it => it.now) == ["Yann Le Goff"]
    expect lea.preview("Item;Qualified\nTC-1;Yann LeGoff").problems.map(it => it.reason)
      == ["You can only qualify people who have joined and can still sign in."]
  })
}

// ## The account that ADMIN_EMAIL added

test "Admin isn't qualified and doesn't sign on, but an admin who was invited by name does"
    with scenarios {
  play(() => {
    ((lea, anne, bruno, _), admin) = (crew(), built_in_admin())
    expect lea.list("HLR-6", [admin, anne]) fails e
      and e.message.starts_with("Admin can't be qualified")
    lea.list("HLR-6", [anne, bruno])
    expect admin.sign_on("HLR-6") fails e and e.message.contains("an account in your own name")

    etienne = hire("etienne", "Étienne", :admin)
    lea.qualify("HLR-6", [anne, bruno, etienne])
    etienne.approve("HLR-6")
    expect lea.summary("HLR-6").status is :verified
    etienne.sign_on("HLR-6")
  })
}

test "nor does a later one, which still has its other powers" with scenarios, test_tabs {
  login = each("admin", "second")
  play(() => {
    (_, anne, _, _) = crew()
    kill()
    start(["ADMIN_EMAIL=second@example.com"])
    admin = built_in_admin(login)
    admin.list("HLR-1", [anne])
    expect admin.qualify("HLR-1", [anne, admin]) fails e and e.message.contains("names no person")
    expect admin.sign_on("HLR-1") fails e and e.kind is :forbidden

    tab = admin.open("/items/HLR-1")
    tab.click("Sign on to contribute")
    expect tab.has_text(css("dialog"), "Use an account in your own name.")
    expect tab.is_disabled("Sign on for good")
    tab.visit("/new-item")
    tab.type("Qualified reviewers", "a")
    expect tab.texts(css("[role=option]")) == ["Anne", "Léa"]
  })
}

// ## A leaver's invitations

test "disabling or demoting someone withdraws the invitations that they were the last to send"
    with scenarios, test_tabs {
  is_demoted = each(false, true)
  play(() => {
    (lea, xavier) = (hire("lea", "Léa", :lead), hire("xavier", "Xavier", :admin))
    for_yves = invite_as(xavier.client, "Yves", :admin)
    accept(invite_as(xavier.client, "Zoé"))
    _ = invite_as(xavier.client, "Paul")
    for_paul = invite_as(lea.client, "Paul")
    kill()
    start([])

    admin = signed_in("admin")
    tab = admin.open_tab("/people")
    buttons: List<Text> = if is_demoted {
      ["Make quality lead"]
    } else {
      ["Disable", "Disable their account"]
    }

    for button in [Text("Manage xavier@example.com")] + buttons { tab.click(button) }
    expect accept(for_yves) fails e and e.code == "bad-link"
    wait(1m)
    expect tab.is_visible("Xavier's invitation to Yves (yves@example.com) has been withdrawn.")
    expect not tab.has_text(css("tbody"), "Yves")

    undoing = if is_demoted { "Make admin" } else { "Enable" }
    for button in ["Manage xavier@example.com", undoing] { tab.click(button) }
    expect accept(for_yves) fails e and e.code == "bad-link"
    expect signed_in("zoe").send(Server.account.my_name()) == "Zoé"
    accept(for_paul)
    accept(invite_as(admin, "Yves", :admin))
    expect signed_in("yves").send(Server.account.is_admin())
  })
}

test "the admin is told of each, even if the reply is lost or the sender's row leaves the screen"
    with scenarios, test_tabs {
  play(() => {
    (lea, admin) = (hire("lea", "Léa", :lead), signed_in("admin"))
    _ = (invite_as(lea.client, "Paul"), invite_as(lea.client, "Yves"))
    _ = admin.send(Server.people.disable(id_of(admin, "paul"), []))
    _ = admin.send(Server.people.set_role(id_of(admin, "yves"), :admin))

    tab = admin.open_tab("/people")
    tab.type(css("input[type=search]"), "lead")
    wait(1s)
    tab.click("Manage lea@example.com")
    tab.set_network(each(:ok, :lost_reply(1)))
    tab.click("Make engineer")
    wait(1m)
    expect not tab.is_visible("Manage lea@example.com")
    expect tab.is_visible(
      "Léa's invitations to Paul (paul@example.com) and Yves (yves@example.com) have been withdrawn."
    )
    expect admin.send(Server.people.list()).map(it => it.name) == ["Admin", "Léa"]
  })
}

test "promoting an invitee isn't sending their invitation, which its sender can still withdraw"
    with scenarios, test_tabs {
  play(() => {
    (lea, xavier) = (with_derived_test().0, hire("xavier", "Xavier", :admin))
    (for_yves, for_paul) = (invite_as(lea.client, "Yves"), invite_as(lea.client, "Paul"))
    _ = xavier.client.send(Server.people.set_role(id_of(xavier.client, "yves"), :admin))
    expect signed_in("admin").send(Server.people.disable(xavier.id, [])).is_empty()
    accept(for_yves)
    expect signed_in("yves").send(Server.account.is_admin())

    tab = lea.open("/people")
    expect tab.has_text(css("tbody"), "Paul")
    for button in ["Manage paul@example.com", "Withdraw the invitation"] { tab.click(button) }
    expect not tab.has_text(css("tbody"), "Paul")
    expect accept(for_paul) fails e and e.code == "bad-link"
  })
}

test "an invitation that's sent or accepted just as its sender is ousted isn't left waiting"
    with scenarios {
  set_time_limit(2m)
  (is_demoted, is_accepting) = (each(false, true), each(false, true))
  play(() => {
    (xavier, admin) = (hire("xavier", "Xavier", :admin), signed_in("admin"))
    ousting = if is_demoted {
      Server.people.set_role(xavier.id, :lead)
    } else {
      Server.people.disable(xavier.id, [])
    }

    code = invite_as(xavier.client, "Yves", :admin)
    rival = if is_accepting {
      anonymous().new_call(Server.reset.set_password(code, "a-password"))
    } else {
      xavier.ready(Server.people.invite("Zoé", "zoe@example.com", :admin))
    }

    replies = race([rival, admin.new_call(ousting)])
    has_joined = is_accepting and replies[0].status() == 200
    expect replies[1].status() == 200 and replies[1].body.contains("Yves") == not has_joined
    expect admin.send(Server.people.list()).size == if has_joined { 3 } else { 2 }
  })
}
