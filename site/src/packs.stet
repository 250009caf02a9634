// Ready-made things, so that a host needn't think of a whole pool.

pub table Pack | title: Str {
  places       | "Places"
  creatures    | "Creatures"
  kitchen      | "Food and drink"
  occasions    | "Occasions"
  attic        | "The attic"
}

pub fn Pack.things(self) -> List<Text> {
  listed = match self {
    :places => """
      Lighthouse, Library, Volcano, Airport, Desert, Castle, Hospital, Jungle, Circus, Cave
      Harbor, Graveyard, Museum, Farm, Glacier, Subway, Playground, Sauna, Prison, Waterfall
      """
    :creatures => """
      Owl, Octopus, Giraffe, Mosquito, Penguin, Dragon, Snail, Wolf, Peacock, Whale
      Hedgehog, Ghost, Bee, Camel, Mermaid, Spider, Kitten, Crocodile, Vampire, Firefly
      """
    :kitchen => """
      Pancakes, Coffee, Chili, Popcorn, Soup, Lemon, Champagne, Sushi, Garlic, Watermelon
      Ice cream, Pizza, Honey, Oysters, Toast, Chocolate, Pickles, Spaghetti, Cheese, Porridge
      """
    :occasions => """
      Wedding, Exam, First date, Moving house, Picnic, Funeral, Road trip, Blackout, Marathon, Karaoke
      Job interview, Sleepover, Eclipse, Haircut, Election, Camping, Hangover, Parade, Thunderstorm, Retirement
      """
    :attic => """
      Umbrella, Telescope, Accordion, Love letter, Suitcase, Candle, Mirror, Kite, Typewriter, Sled
      Teddy bear, Ladder, Compass, Trophy, Alarm clock, Chessboard, Wig, Quilt, Bicycle, Diary
      """
  }

  listed.lines().flat_map(line => line.split_text(", ").list().map(thing => Text(thing)))
}
