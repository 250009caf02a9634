// Draws charms, on a chain or in a line of text.
import ../../share/words { Word }

// A word always gets the same number, and so the same enamel and shape.
pub fn character_of(word: Str) -> Int {
  var number = 0
  for byte in word.bytes { number = (number * 31 + byte) % 1009 }
  number
}

pub view Chain(children: view(), ...ul) {<ul class="chain" ...>children()</ul>}

// One place on a Chain, for a charm and what's written under it.
pub view Link(children: view()) { <li class="chain-link">children()</li> }

pub view Charm(word: Str, is_jingling: Bool = false) {
  live number = character_of(word)

  <span class="charm enamel-{@number % 7} shape-{@number % 4}" class.jingling={is_jingling}>
    {word}
  </span>
}

pub view PlainChain(charms: [Word]) {
  <Chain aria-label="Charms">
    for word in charms { <Link><Charm word={word}/></Link> }
  </Chain>
}

pub view Tags(charms: [Word]) {
  <span class="tags">
    for i, word in charms key i {
      <span class="tag enamel-{character_of(word) % 7}">{word}</span>
      " "
    }
  </span>
}
