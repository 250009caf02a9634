// Ready-made things, so that a host needn't think of a whole pool.
import widgets/toasts

table Pack  | title: Str {
  places    | "Places"
  creatures | "Creatures"
  kitchen   | "Food and drink"
  occasions | "Occasions"
  attic     | "The attic"
}

fn Pack.things(self) -> List<Text> {
  listed = match self {
    :places => """
      Lighthouse, Library, Volcano, Airport, Desert, Castle, Hospital, Jungle, Circus, Cave
      Harbor, Graveyard, Museum, Farm, Glacier, Subway, Playground, Sauna, Prison, Waterfall
      """
    :creatures => """
      Owl, Octopus, Giraffe, Mosquito, Penguin, Dragon, Snail, Wolf, Peacock, Whale
      Hedgehog, Ghost, Bee, Camel, Mermaid, Spider, Kitten, Crocodile, Vampire, Firefly
      """
    :kitchen => """
      Pancakes, Coffee, Chili, Popcorn, Soup, Lemon, Champagne, Sushi, Garlic, Watermelon
      Ice cream, Pizza, Honey, Oysters, Toast, Chocolate, Pickles, Spaghetti, Cheese, Porridge
      """
    :occasions => """
      Wedding, Exam, First date, Moving house, Picnic, Funeral, Road trip, Blackout, Marathon, Karaoke
      Job interview, Sleepover, Eclipse, Haircut, Election, Camping, Hangover, Parade, Thunderstorm, Retirement
      """
    :attic => """
      Umbrella, Telescope, Accordion, Love letter, Suitcase, Candle, Mirror, Kite, Typewriter, Sled
      Teddy bear, Ladder, Compass, Trophy, Alarm clock, Chessboard, Wig, Quilt, Bicycle, Diary
      """
  }

  listed.lines().flat_map(line => line.split_text(", ").list().map(thing => Text(thing)))
}

// A field for things, one on each line, with a button that adds each pack to it.
pub view ThingsField(label: Str, edit things: Text) {
  fn add(pack: Pack) {
    typed = @things.lines().filter(line => not line.is_blank()).map(line => Text(line))
    @things = (typed + pack.things().filter(thing => not typed.has(thing))).join("\n")
  }

  <div>
    <label>
      {label}
      <textarea
        name="things"
        value={edit @things}
        required
        placeholder="One on each line"
        style.min-height="9rem"
        style.max-height="15rem"
      ></textarea>
    </label>
  </div>
  <div class="row" role="group" aria-label="Ready-made things">
    for pack in Pack.all {
      <button type="button" class="small" on.click={add(pack)}>"+ {pack.title}"</button>
    }
  </div>
}

// Says which of a ThingsField's lines were skipped. It stays until it's dismissed, since one of
// them may be a different thing after all.
pub fn tell_of_repeats(notice: Text?) {
  if notice is some(text) { toasts.show(text, kind: :warning, duration: 0s) }
}
