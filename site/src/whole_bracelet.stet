// Every charm, with what it has most recently helped to mean.
import ../../share/words { Word }
import ../../src/bracelets { Parcel }
import ../../src/years { Memory }
import ./charms { Chain, Charm, Link, NewBadge, ParcelLink }
import ./history { meanings_of }

pub view WholeBracelet(charms: [Word], new_charm: Word?, parcel: Parcel?, memories: [Memory]) {
  <div class="velvet dark">
    <h2>"The bracelet"</h2>
    <Chain aria-label="The bracelet">
      for word in charms {
        <Link>
          <Charm word={word}/>
          if word == new_charm { <NewBadge/> }
          <LatestMeanings word={word} memories={memories}/>
        </Link>
      }
      <ParcelLink parcel={parcel}/>
    </Chain>
  </div>
}

const meanings_shown = 3

pub view LatestMeanings(word: Str, memories: [Memory]) {
  live meanings = meanings_of(word, memories)

  <small class="muted latest-meanings">
    if @meanings.is_empty() {
      <i>"no meaning yet"</i>
    } else if @meanings.size <= meanings_shown {
      {@meanings.join(", ")}
    } else {
      "{@meanings[..meanings_shown].join(", ")} and {@meanings.size - meanings_shown} more"
    }
  </small>
}
