import server/scenarios { TestClient }
import ./main { play }
import ./people { invited }

fn active_names(client: TestClient) -> List<Text> {
  client.send(Server.team.active()).map(colleague => copy colleague.name)
}

test "someone is on the team once they've accepted, and not while they're disabled" with scenarios {
  play(() => {
    (lead, _) = invited("lea", :lead, "Léa")
    lead.send(Server.people.invite("Bruno", "bruno@example.com", :engineer))
    (_, id) = invited("emile", :engineer, "Émile")
    expect active_names(lead) == ["Émile", "Léa"]
    _ = lead.send(Server.people.disable(id, []))
    expect active_names(lead) == ["Léa"]
    lead.send(Server.people.enable(id))
    expect active_names(lead) == ["Émile", "Léa"]
  })
}
