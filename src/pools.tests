import server/scenarios
import ./bracelets
import ./giving
import ./helpers/games { give, this_year, three_friends }
import ./main { play }

with scenarios

test "only the host changes the pool, which keeps at least six things" {
  play(() => {
    (id, ann, bo, _) = three_friends()
    expect bo.send(Server.pools.add(id, "Kite")) fails e and e.kind is :forbidden
    expect ann.send(Server.pools.add(id, "Kite\nowl")).count == 1
    expect bo.send(Server.pools.remove(id, "Owl")) fails e and e.kind is :forbidden
    for _ in 0..2 { ann.send(Server.pools.remove(id, "Owl")) }
    expect ann.send(Server.pools.remove(id, "Kite")) fails e and e.message.contains("at least 6")
    expect bo.send(Server.bracelets.one(id)).pool
      == ["Lighthouse", "Ice cream", "Volcano", "Full moon", "Library", "Kite"]
  })
}

test "if one thing names a charm, none of those sent with it is added" {
  play(() => {
    (id, ann, _, _) = three_friends()
    _ = give(ann, id, "soft")
    expect ann.send(Server.pools.add(id, "Kite\nSoft toy")) fails e
      and e.message == "“Soft toy” can't join the pool, since “soft” is a charm."
    expect ann.send(Server.bracelets.one(id)).pool.size == 6
  })
}

test "a host can't take their target out of the pool to make it a charm" {
  play(() => {
    (id, ann, _, _) = three_friends()
    ann.send(Server.giving.begin(id))
    _ = ann.send(Server.pools.add(id, "Kite"))
    for thing in this_year(ann, id).candidates {
      expect ann.send(Server.pools.remove(id, thing)) fails e and e.message.contains("a candidate")
    }

    ann.send(Server.pools.remove(id, "Kite"))
  })
}
