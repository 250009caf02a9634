import ../helpers/samples { numbers, six_things }

fn start_with(charms: [Text], things: Str = six_things) -> Bracelet {
  start("Ours", "ann", charms, things).bracelet
}

test "a bracelet starts with its three charms, and a tidied pool" {
  started = start_with(
    ["warm ", " tall", "Night"],
    things: "  Big   wave \r\n\n{six_things}\nOWL\nice-cream",
  )
  expect started.charms == ["warm", "tall", "Night"]
  expect started.pool.join("\n") == "Big wave\n{six_things}"
}

test "it doesn't start with more charms, or fewer" {
  expect start_with(["a", "b"]) fails e and e.message == "A bracelet starts with 3 charms."
  expect start_with(["a", "b", "c", "d"]) fails e
    and e.message == "A bracelet starts with 3 charms."
}

test "the first charms follow the same rules as later ones" {
  (third, reason) = each(
    ("WARM", "“WARM” matches the charm “warm”."),
    ("moons", "“moons” matches “Full moon”, which is in the pool."),
    ("very cold", "A charm is one word, of up to 20 letters or digits."),
  )
  expect start_with(["warm", "tall", third]) fails e and e.message == reason
}

test "a pool is refused if it's too small, too large or has a line that isn't a thing" {
  expect start_with(["a", "b", "c"], things: numbers(300)).pool.size == 300
  (things, reason) = each(
    (
      Text("1\n2\n3\n4\n5\n5"),
      "The pool needs 6 different things. Skipped 1 line as a repeat: “5”.",
    ),
    ("1\n2\n3\n4\n5", "The pool needs 6 different things."),
    ("Owl\n".repeat(20_000), "That's more text than a pool can hold."),
    ("{numbers(300)}\nOwl", "A pool holds at most 300 things."),
    ("{six_things}\n???", "“???” needs a word, and at most 40 characters."),
  )
  expect start_with(["a", "b", "c"], things: things) fails e and e.message == reason
}
