import server/scenarios { Checkpoint, checkpoint, last_as_reply, set_peer, wait }
import ./account { joined }
import ./decisions { accept_set }
import ./desk { usual_market }
import ./main { play }
import ./offers { offer_truck }

fn mail_to(name: Str, since: Checkpoint) -> List<Text> {
  sent = since.outgoing_calls("MAIL {name}@example.com")
  if sent.is_empty() { return [] }
  expect sent.size == 1
  last_as_reply(sent).body.lines().filter(line => not line.is_blank()).map(line => Text(line))
}

test "each dispatcher is mailed about their own trucks, and nobody else's" with scenarios {
  play(() => {
    (market, cy, _) = (usual_market(), joined("cy"), joined("di"))
    _ = offer_truck(cy, market.sailing, "CY 1", 20, 900)
    since = checkpoint()
    accept_set(market, market.proposal())
    wait(1m)

    (heading, link) =
      ("Hirtshals → Larvik, 1 Mar at 14:00 UTC", "https://app.example/sailings/{market.sailing}")
    expect mail_to("ann", since) == [
      heading,
      "ANN 1 wasn't chosen, and keeps its booking.",
      "ANN 2 waits for the boat on 1 Mar at 18:30 UTC. You're owed €200.00.",
      link,
    ]
    expect mail_to("cy", since) == [heading, "CY 1 wasn't chosen, and keeps its booking.", link]
    expect mail_to("di", since).is_empty()
  })
}

test "a letter waits for a relay that's down" with scenarios {
  play(() => {
    market = usual_market()
    set_peer("smtp", :down)
    accept_set(market, market.proposal())
    wait(5m)
    since = checkpoint()
    set_peer("smtp", :ok)
    wait(15m)
    expect mail_to("bo", since)
      .has("BO 1 waits for the boat on 1 Mar at 18:30 UTC. You're owed €210.00.")
  })
}
