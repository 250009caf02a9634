// Every finished year, newest first.
import fields
import extra/data_table
import ../../src/years { Memory }
import ./anniversary { AnniversaryBadge, anniversary_mark }
import ./charms { Tags }
import ./history { accuracy, medal_for, target_of }
import ./recap { MedalBadge }

// The table searches and sorts these texts, though some cells draw more.
data Line {
  number: Int,
  name: Text,
  target: Text,
  mark: Text,  // This is only for the search, which can't read the badge that the cell draws.
  clue: Text,
  giver: Text,
  new_charm: Text,
  result: Text,
}

Line is fields.Fields

fn line_for(memory: Memory) -> Line {
  Line {
    number: memory.number,
    name: "Year {memory.number}",
    target: target_of(memory),
    mark: if memory.is_anniversary { anniversary_mark } else { "" },
    clue: memory.clue.join(" "),
    giver: memory.giver,
    new_charm: memory.new_charm,
    result: medal_for(memory).label,
  }
}

pub view YearsTab(memories: [Memory], on.open_year: Int) {
  live lines = memories.map(line_for).reversed()
  live columns = [
    data_table.column("number", "Year", also_shows: ["name"]),
    data_table.column("target", "Target", also_shows: ["mark"]),
    data_table.column("clue", "Clue", sortable: false),
    data_table.column("giver", "Giver"),
    data_table.column("new_charm", "New charm"),
    data_table.column("result", "Result"),
  ]
  live table = data_table.table(@lines, line => "{line.number}", @columns)

  <div class="row">
    <h2>"The years so far"</h2>
    <div class="end"><data_table.Search table={@table} label="Search the years"/></div>
  </div>
  <data_table.Table
    table={@table}
    label="Finished years"
    class="in-pane"
    empty="Each year is written here once its target is revealed."
  >
    view cell(line, field) {
      memory = memories.get(line.number - 1) else return
      match field {
        "number" => <button class="link" on.click={on.open_year(line.number)}>{line.name}</button>
        "target" => <span>
          {line.target}
          if memory.is_anniversary { " " <AnniversaryBadge/> }
        </span>
        "clue" => <Tags charms={memory.clue}/>
        "result" => <span>
          <MedalBadge medal={medal_for(memory)}/> <small class="muted">
            " {accuracy([memory])}"
          </small>
        </span>
        else => "{@table.cell_text(line, field)}"
      }
    }
  </data_table.Table>
  <data_table.Footer table={@table}/>
}
