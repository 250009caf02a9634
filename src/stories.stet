// Once a year is over, its giver can say what they were thinking.
import calls { Edit }
import server/backend { User }
import ./access
import ./state { State }

pub type Story = state.Story

export mutation tell(
  user: User,
  edit db: State,
  id: Text,
  number: Int,
  story: Edit<Story>,
) -> Story {
  access.check_past_giver(user, access.played(db, user, id), number)
  told = story.over(db.stories.get((id, number)) else "")
  db.stories.put((id, number), told)
  told
}
