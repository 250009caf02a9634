// When two lines are the same thing. That's stricter than a charm's match, since "C++" isn't "C",
// and "Rosé" isn't "Rose".
import unicode
import /share/words { Thing }

// Two lines have one key if they differ only in capitals, in how a letter, a space or a quotation
// mark is typed, or in what can't be seen.
pub fn repeat_key(thing: Str) -> Text {
  folded = unicode.fold_full(unicode.nfkc(what_shows(thing)))

  // `letter` is the last character that wasn't an accent.
  var key = "", letter: Char? = none
  for typed in unicode.nfd(folded).chars {
    c = plain_form(typed)
    if c == ' ' and key.ends_with(" ") { continue }
    if c == dot_above and letter == 'i' { continue }
    if unicode.mark_category(c) is none { letter = c }
    key.push_char(c)
  }

  key
}

// "İ" folds to an "i" and this.
const dot_above: Char = '\u{307}'

fn plain_form(c: Char) -> Char {
  match c {
    'ı' => 'i'
    '\u{2018}'..='\u{201b}' | '\u{2bc}' => '\''
    '\u{201c}'..='\u{201f}' => '"'
    '\u{2212}' | '\u{2053}' => ' '  // Unicode files the minus and the swung dash elsewhere.
    else => if unicode.category(c) is :dash_punctuation { ' ' } else { c }
  }
}

// Leaves out what's invisible, apart from the tags that say whose a black flag is. A raised or
// lowered digit gets a sign after it, since `nfkc` will make it a plain one.
fn what_shows(thing: Str) -> Text {
  var kept = "", tags = ""
  for c in thing.chars {
    if c is '\u{e0020}'..='\u{e007e}' {
      tags.push_char(c)
    } else if c == end_of_tags {
      if kept.ends_with("🏴") { kept.add(tags) }
      tags.clear()
    } else if not unicode.is_default_ignorable(c) {
      kept.add("{c}{height_sign(c)}")
      tags.clear()
    }
  }

  kept
}

const end_of_tags: Char = '\u{e007f}'

// The signs are invisible characters, so they can't have come from what was typed.
table height_sign(c: Char) -> Str {
  '⁰' or '¹' or '²' or '³' or '⁴'..='⁹'       => "\u{2063}"
  '㍸' or '㍹' or '㎟'..='㎦' or '㎨' or '㎯' => "\u{2063}"  // These units end in a ² or a ³.
  '₀'..='₉'                                   => "\u{2064}"
  else                                        => ""
}

const most_named = 3

// What the host is told of the lines that were skipped.
pub fn notice_of(skipped: [Thing]) -> Text? {
  claim (result is none) == skipped.is_empty()

  if skipped.is_empty() { return none }
  count = skipped.size.with_noun("line as a repeat", "lines as repeats")
  named = skipped[..min(skipped.size, most_named)].map(line => "“{line}”")
  rest = skipped.size - named.size
  "Skipped {count}: {named.join(", ")}{if rest > 0 { " and {rest.with_commas()} more" } else { "" }}."
}
