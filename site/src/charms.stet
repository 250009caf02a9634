// Draws charms, on a chain or in a line of text.
import icons { Icon }
import ../../share/words { Word }
import ../../src/bracelets { Parcel }

// A word always gets the same number, and so the same enamel and shape.
pub fn character_of(word: Str) -> Int {
  var number = 0
  for byte in word.bytes { number = (number * 31 + byte) % 1009 }
  number
}

pub view Chain(children: view(), ...ul) {<ul class="chain" ...>children()</ul>}

// One place on a Chain, for a charm and what's written under it.
pub view Link(children: view()) { <li class="chain-link">children()</li> }

pub view Charm(word: Str, is_jingling: Bool = false) {
  live number = character_of(word)

  <span class="charm enamel-{@number % 7} shape-{@number % 4}" class.jingling={is_jingling}>
    {word}
  </span>
}

pub view NewBadge() { <span class="badge new-charm">"new"</span> }

// A wrapped charm. As in `Parcel`, only its giver has a `word`, which is on its label.
pub view Wrapped(word: Str?) {
  if word is some(label) {
    <span class="charm parcel"><span class="parcel-label">{label}</span></span>
  } else {
    <span class="charm parcel" role="img" aria-label="A parcel"></span>
  }
}

pub view ParcelLink(parcel: Parcel?) {
  wrapped = parcel else return

  <Link>
    <Wrapped word={wrapped.word}/>
    <small class="muted">"wrapped"</small>
  </Link>
}

pub view PlainChain(charms: [Word], parcel: Parcel? = none) {
  <Chain aria-label="Charms">
    for word in charms { <Link><Charm word={word}/></Link> }
    <ParcelLink parcel={parcel}/>
  </Chain>
}

pub view Tags(charms: [Word]) {
  <span class="tags">
    for i, word in charms key i {
      <Tag word={word}/>
      " "
    }
  </span>
}

pub view Tag(word: Str) {
  <span class="tag enamel-{character_of(word) % 7}">{word}</span>
}

pub view WrappedTag(word: Str?) {
  <span class="tag wrapped-tag">
    <Icon name={icons.gift}/>
    if word is some(label) { "{label} (wrapped)" } else { "wrapped" }
  </span>
}
