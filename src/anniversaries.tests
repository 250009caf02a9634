import server/scenarios
import ./bracelets
import ./main { play }
import ./players { three_friends }

with scenarios

test "only the host chooses the anniversaries, and only every 3 to 10 years" {
  play(() => {
    (id, ann, bo, _) = three_friends()
    expect bo.send(Server.anniversaries.choose(id, 4)) fails e and e.kind is :forbidden
    expect bo.send(Server.bracelets.one(id)).next_anniversary is none
    for years in [3, 10, 2, 11, 0, -5] {
      chosen = ann.post("/_calls/anniversaries/choose", "\{\"id\":\"{id}\",\"interval\":{years}}")
      started = ann.post(
        "/_calls/bracelets/start",
        `{"title":"Ours","charms":["a","b","c"],"things":"1\n2\n3\n4\n5\n6",`
          + "\"anniversary_interval\":{years}}",
      )
      for reply in [chosen, started] {
        expect reply.status() == if 3 <= years <= 10 { 200 } else { 400 }
      }
    }

    expect bo.send(Server.bracelets.one(id)).next_anniversary == 10
  })
}
