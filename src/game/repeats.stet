// When two lines are the same thing. That's stricter than a charm's match, since "C++" isn't "C",
// and "Rosé" isn't "Rose".
import unicode

// Two lines have one key if they differ only in capitals, in how a letter, a space or a quotation
// mark is typed, or in what can't be seen.
pub fn repeat_key(thing: Str) -> Text {
  visible = unicode.split_where(thing, unicode.is_default_ignorable).join("")

  // `letter` is the last character that wasn't an accent.
  var key = "", letter: Char? = none
  for typed in unicode.nfd(unicode.fold_full(unicode.nfkc(visible))).chars {
    c = plain_form(typed)
    if c == ' ' and key.ends_with(" ") { continue }
    if c == dot_above and letter == 'i' { continue }
    if unicode.mark_category(c) is none { letter = c }
    key.push_char(c)
  }

  key
}

// "İ" folds to an "i" and this.
const dot_above: Char = '\u{307}'

fn plain_form(c: Char) -> Char {
  match c {
    'ı' => 'i'
    '\u{2018}'..='\u{201b}' | '\u{2bc}' => '\''
    '\u{201c}'..='\u{201f}' => '"'
    '\u{2212}' | '\u{2053}' => ' '  // Unicode files the minus and the swung dash elsewhere.
    else => if unicode.category(c) is :dash_punctuation { ' ' } else { c }
  }
}
