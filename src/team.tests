import server/scenarios { TestClient }
import ./crew { hire }
import ./main { play }
import ./people

fn active_names(client: TestClient) -> List<Text> {
  client.send(Server.team.active()).map(colleague => copy colleague.name)
}

test "someone is on the team once they've accepted, and not while they're disabled" with scenarios {
  play(() => {
    lead = hire("lea", "Léa", :lead).client
    lead.send(Server.people.invite("Bruno", "bruno@example.com", :engineer))
    id = hire("emile", "Émile").id
    expect active_names(lead) == ["Émile", "Léa"]
    _ = lead.send(Server.people.disable(id, []))
    expect active_names(lead) == ["Léa"]
    lead.send(Server.people.enable(id))
    expect active_names(lead) == ["Émile", "Léa"]
  })
}
