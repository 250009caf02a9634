// A finished year: its clue, its target, who guessed what, and the giver's story.
import drafts
import editing { Draft }
import ../../src/stories
import ../../src/years { Memory }
import ./anniversary { AnniversaryBadge }
import ./candidates { Card, Cards }
import ./charms { Tags }
import ./history { Medal, medal_for, target_of }
import ./unwrapping { Unwrapping }

pub view Recap(id: Text, memory: Memory) {
  live medal = medal_for(memory)

  <div class="stack recap">
    <div class="row">
      <h2>"Year {memory.number} was “{target_of(memory)}”"</h2>
      if memory.is_anniversary { <AnniversaryBadge/> }
      <MedalBadge medal={@medal}/>
      <span class="muted">{@medal.verdict}</span>
    </div>
    if memory.is_anniversary { <Unwrapping key={memory.number} memory={memory}/> }
    <p>"{memory.giver} jingled " <Tags charms={memory.clue}/></p>
    <Cards>
      for place, thing in memory.candidates key place {
        names = memory.guesses.filter(it => it.place == place).map(it => it.name)
        <Card thing={thing} is_target={place == memory.target}>
          if not names.is_empty() { <small class="muted">"guessed by {names.join(", ")}"</small> }
        </Card>
      }
    </Cards>
    <Story key={memory.number} id={id} memory={memory}/>
  </div>
}

pub view MedalBadge(medal: Medal) {
  <span class="badge medal medal-{medal.name}">{medal.label}</span>
}

view Story(id: Text, memory: Memory) {
  var is_editing = drafts.exists(draft_name(memory))

  if @is_editing {
    <StoryEditor id={id} memory={memory} on.close={@is_editing = false}/>
    return
  }
  if not memory.story.is_blank() {
    <p class="story">"“{memory.story}”" <span class="muted">" — {memory.giver}"</span></p>
  }
  if memory.is_own {
    <div>
      <button class="link" on.click={@is_editing = true}>
        if memory.story.is_blank() { "Say what you were thinking" } else { "Edit your story" }
      </button>
    </div>
  }
}

// A story that's left unfinished is kept, and its year opens with it.
fn draft_name(memory: Memory) -> Text { "story of year {memory.number}" }

view StoryEditor(id: Text, memory: Memory, on.close) {
  var draft = Draft.of(memory.story)

  <form
    class="full-width"
    edits={edit @draft}
    key={memory.number}
    on.submit={
      await Server.stories.tell(id, memory.number, form)
      on.close()
    }
  >
    <div>
      <label>"What were you thinking?" <textarea value={edit @draft} autofocus></textarea></label>
    </div>
    <drafts.Autosave name={draft_name(memory)}/>
    <div class="row">
      <button>"Save the story"</button>
      <button
        type="button"
        class="ghost"
        on.click={
          form.reset()
          on.close()
        }
      >
        "Cancel"
      </button>
    </div>
  </form>
}
