// One group's game, as it's saved. Nothing in it is secret from its players.

pub type Title = Text
  where not it.is_blank() and it.char_count() <= 60, "Enter a name of up to 60 characters."

pub data Bracelet {
  title: Title,
  host: Text,
  players: List<Text>,  // These are account ids, in the order that they'll give.
}
