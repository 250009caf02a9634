// The group's language: every charm, and all that it has helped to mean.
import fields
import extra/data_table
import ../../share/limits { first_charm_count }
import ../../share/words { Word }
import ../../src/bracelets { Parcel }
import ../../src/years { Memory }
import ./anniversary { AnniversaryBadge }
import ./charms { Tag, WrappedTag }
import ./history { meanings_of, target_of, uses_of }

// The table searches and sorts these texts, though some cells draw more. A parcel's word is blank
// for all but its giver.
data Entry {
  word: Text,
  is_wrapped: Bool,
  meanings: Text,
  mistaken_for: Text,
  jingles: Int,
  added: Int,
  origin: Text,
}

Entry is fields.Fields

fn entries_for(charms: [Word], parcel: Parcel?, memories: [Memory]) -> List<Entry> {
  var entries = List.filled_by(charms.size, i => entry_for(charms[i], i, memories))
  if parcel is some(wrapped) {
    entries.push(Entry {
      ..entry_for(wrapped.word else "", charms.size, memories),
      is_wrapped: true,
    })
  }

  entries
}

fn entry_for(word: Str, position: Int, memories: [Memory]) -> Entry {
  uses = uses_of(word, memories)
  added = max(0, position + 1 - first_charm_count)
  Entry {
    word,
    is_wrapped: false,
    meanings: meanings_of(word, memories).join(", "),
    mistaken_for: wrong_guesses(uses).join(", "),
    jingles: uses.size,
    added,
    origin: origin(added, memories),
  }
}

fn wrong_guesses(memories: [Memory]) -> List<Text> {
  var things = List<Text>()
  for memory in memories {
    for guess in memory.guesses {
      thing = memory.candidates[guess.place]
      if guess.place != memory.target and not things.has(thing) { things.push(thing) }
    }
  }

  things
}

pub view DictionaryTab(charms: [Word], parcel: Parcel?, memories: [Memory], on.open_year: Int) {
  live entries = entries_for(charms, parcel, memories)
  live columns = [
    data_table.column("word", "Charm"),
    data_table.column("meanings", "Has helped to mean", sortable: false),
    data_table.column("mistaken_for", "Mistaken for", sortable: false, cell_class: "mistakes"),
    data_table.column("added", "Added", cell_class: "added", searchable: false, also_shows: [
      "origin",
    ]),
    data_table.column(
      "jingles",
      "Jingles",
      numeric: true,
      cell_class: "jingles",
      searchable: false,
    ),
  ]
  live table = data_table.table(@entries, entry => "charm {entry.word}", @columns)

  <div class="row">
    <h2>"Your private language"</h2>
    <div class="end"><data_table.Search table={@table} label="Search the dictionary"/></div>
  </div>
  <data_table.Table table={@table} label="Dictionary">
    view cell(entry, field) {
      match field {
        "word" if entry.is_wrapped => <WrappedTag word={entry.word}/>
        "word" => <Tag word={entry.word}/>
        "meanings" => <Meanings
          word={entry.word}
          memories={memories}
          on.open_year={on.open_year(value)}
        />
        "added" => <span class="muted">{entry.origin}</span>
        else => <span class="muted">{@table.cell_text(entry, field)}</span>
      }
    }
  </data_table.Table>
  <data_table.Footer table={@table}/>
}

fn origin(year: Int, memories: [Memory]) -> Text {
  if year == 0 { return "At the start" }
  memory = memories.get(year - 1) else return "This year"
  "Year {year}, by {memory.giver}"
}

view Meanings(word: Str, memories: [Memory], on.open_year: Int) {
  live uses = uses_of(word, memories)

  <div class="entry-meanings">
    if @uses.is_empty() { <i class="muted">"nothing yet"</i> }
    for memory in @uses {
      others = memory.clue.filter(other => other != word)
      <div>
        <button class="link" on.click={on.open_year(memory.number)}>{target_of(memory)}</button>
        <small class="muted">
          if others.is_empty() { " on its own" } else { " with {others.join(" and ")}" }
        </small>
        if memory.is_anniversary { " " <AnniversaryBadge/> }
      </div>
    }
  </div>
}
