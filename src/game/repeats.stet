// When two lines are the same thing. That's stricter than a charm's match, since "C++" isn't "C",
// and "Rosé" isn't "Rose".
import unicode

// Two lines have one key if they differ only in capitals, a hyphen for a space, or what can't be
// seen.
pub fn repeat_key(thing: Str) -> Text {
  visible = unicode.split_where(thing, unicode.is_default_ignorable).join("")
  unicode.fold_full(unicode.nfkc(visible)).replace("-", " ")
}
