// The group's language: every charm, and all that it has helped to mean.
import fields
import extra/data_table
import ../../share/limits { first_charm_count }
import ../../share/words { Word }
import ../../src/bracelets { Parcel }
import ../../src/years { Memory }
import ./anniversary { AnniversaryBadge }
import ./charms { Tag, WrappedTag }
import ./history { meanings_of, target_of, uses_of }

// The table searches and sorts these fields, though some cells draw more.
data Entry {
  word: Word?,  // As in `Parcel`, this is none for someone else's wrapped word.
  meanings: Text,
  mistaken_for: Text,
  jingles: Int,
  origin: Text,      // What the Added column says.
  origin_rank: Int,  // What that column sorts by. The first charms tie, since they came together.
}

Entry is fields.Fields

fn entries_for(charms: [Word], parcel: Parcel?, memories: [Memory]) -> List<Entry> {
  var entries = List.filled_by(charms.size, i => entry_for(charms[i], i, memories))
  if parcel is some(wrapped) { entries.push(entry_for(wrapped.word, charms.size, memories)) }
  entries
}

fn entry_for(word: Word?, position: Int, memories: [Memory]) -> Entry {
  uses = word.map(known => uses_of(known, memories)) else []
  Entry {
    word,
    meanings: word.map(known => meanings_of(known, memories).join(", ")) else "",
    mistaken_for: wrong_guesses(uses).join(", "),
    jingles: uses.size,
    origin: origin(position, memories),
    origin_rank: max(position, first_charm_count - 1),
  }
}

fn origin(position: Int, memories: [Memory]) -> Text {
  if position < first_charm_count { return "At the start" }
  memory = memories.get(position - first_charm_count) else return "This year"
  "Year {memory.number}, by {memory.giver}"
}

fn wrong_guesses(memories: [Memory]) -> List<Text> {
  var things = List<Text>()
  for memory in memories {
    for guess in memory.guesses {
      thing = memory.candidates[guess.place]
      if guess.place != memory.target and not things.has(thing) { things.push(thing) }
    }
  }

  things
}

pub view DictionaryTab(charms: [Word], parcel: Parcel?, memories: [Memory], on.open_year: Int) {
  live entries = entries_for(charms, parcel, memories)
  live columns = [
    data_table.column("word", "Charm"),
    data_table.column("meanings", "Has helped to mean", sortable: false),
    data_table.column("mistaken_for", "Mistaken for", sortable: false, cell_class: "mistakes"),
    data_table.column("origin_rank", "Added", cell_class: "added", searchable: false, also_shows: [
      "origin",
    ]),
    data_table.column(
      "jingles",
      "Jingles",
      numeric: true,
      cell_class: "jingles",
      searchable: false,
    ),
  ]
  live table = data_table.table(@entries, entry => entry.word else "a parcel", @columns)

  <div class="row">
    <h2>"Your private language"</h2>
    <div class="end"><data_table.Search table={@table} label="Search the dictionary"/></div>
  </div>
  <data_table.Table table={@table} label="Dictionary">
    view cell(entry, field) {
      match field {
        // No charm on the bracelet has the parcel's word.
        "word" if entry.word is some(word) and word != parcel?.word => <Tag word={word}/>
        "word" => <WrappedTag word={entry.word}/>
        "meanings" => <Meanings
          word={entry.word}
          memories={memories}
          on.open_year={on.open_year(value)}
        />
        "origin_rank" => <span class="muted">{entry.origin}</span>
        else => <span class="muted">{@table.cell_text(entry, field)}</span>
      }
    }
  </data_table.Table>
  <data_table.Footer table={@table}/>
}

view Meanings(word: Word?, memories: [Memory], on.open_year: Int) {
  live uses = word.map(known => uses_of(known, memories)) else []

  <div class="entry-meanings">
    if @uses.is_empty() { <i class="muted">"nothing yet"</i> }
    for memory in @uses {
      others = memory.clue.filter(other => other != word)
      <div>
        <button class="link" on.click={on.open_year(memory.number)}>{target_of(memory)}</button>
        <small class="muted">
          if others.is_empty() { " on its own" } else { " with {others.join(" and ")}" }
        </small>
        if memory.is_anniversary { " " <AnniversaryBadge/> }
      </div>
    }
  </div>
}
