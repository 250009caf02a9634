// The first half of a year: beginning it, and giving its clue.
import calls
import unicode
import server/backend { After, Tx, User }
import server/private_rows { Private }
import ../share/limits { candidate_count }
import ../share/words { Word }
import ./access
import ./game/bracelet { Bracelet }
import ./game/year { Place, Year }
import ./secrets
import ./state { State }

// Any player may begin the next year.
export mutation begin(_user: User, id: Text) -> After<Deal, ()> {
  claim if succeeds {
    last Random.below(6) returned drawn and result.value.target == drawn
  }

  After(Deal { id, passed_year: none, target: draw_target() })
}

// Hands the year to the next player. They get a new deal, since the last giver saw this target.
export mutation pass(_user: User, id: Text, year_id: Int) -> After<Deal, ()> {
  claim if succeeds {
    last Random.below(6) returned drawn and result.value.target == drawn
  }

  After(Deal { id, passed_year: year_id, target: draw_target() })
}

fn draw_target() -> Place { Random.below(candidate_count) }

data Deal { id: Text, passed_year: Int?, target: Place }

Deal is backend.Change {
  fn save(self, user: User, edit db: State, edit tx: Tx) {
    claim if succeeds { access.is_seated(old db, user, @id) }
    claim if succeeds { secrets.holds(db.targets.row(@id), @target) }

    var bracelet = access.played(db, user, @id), passed: Year? = none
    if @passed_year is some(year_id) {
      open = access.year_to_hurry(user, bracelet, year_id, tx.now)
      if open.has_clue() { fail calls.invalid("The clue has just been given.") }
      passed = open
      bracelet.this_year = none
    }

    dealt = year.deal(edit bracelet, @id, tx.now, passed: passed)
    db.targets.put(@id, Private(dealt.giver, @target))
    db.bracelets.put(@id, bracelet)
  }
}

export mutation give_clue(
  user: User,
  edit db: State,
  edit tx: Tx,
  id: Text,
  year_id: Int,
  new_charm: Text,
  clue: List<Word>,
) {
  // What was typed is wrapped, and leaves no trace on the bracelet, which everyone sees.
  claim if succeeds
      and (old db).bracelets.row(id) is some(was)
      and was.this_year is some(open)
      and open.is_anniversary {
    (any word: Word {
      word == unicode.trim(new_charm) and secrets.holds(db.wrapped_charms.row(id), word)
    })
      and db.bracelets.row(id) is some(saved)
      and identical(saved, Bracelet {
        ..was,
        this_year: Year { ..open, clue, waiting_since: tx.now },
      })
  }

  // In any other year, the whole of what was typed goes on the bracelet.
  claim if succeeds
      and (old db).bracelets.row(id) is some(was)
      and was.this_year?.is_anniversary == false {
    db.bracelets.row(id) is some(saved) and saved.charms[was.charms.size] == unicode.trim(new_charm)
  }

  var bracelet = access.played(db, user, id)
  access.check_giver(user, bracelet, year_id)
  if year.give_clue(edit bracelet, new_charm, clue, tx.now) is some(wrapped) {
    db.wrapped_charms.put(id, Private(user.id, wrapped))
  }

  db.bracelets.put(id, bracelet)
}
