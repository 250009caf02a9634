// Who may see and do what. Queries and mutations get their rows from these functions, and don't
// test the user themselves.
import server/backend { User }
import ./game/bracelet { Bracelet }
import ./state { State }

// The bracelets that the user plays, with their ids, newest first.
pub fn own_bracelets(db: State, user: User) -> List<(Text, Bracelet)> {
  db.bracelets.all_with_key(it => it.player, user.id).reversed().to_list()
}
