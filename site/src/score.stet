// What the finished years add up to. It's shown above every tab.
import ../../src/years { Memory }
import ./history { accuracy, medal_for }

pub view Score(memories: [Memory]) {
  live anniversaries = memories.filter(memory => memory.is_anniversary)

  <p class="score">
    "{golden_count(memories)} of {memories.size.with_noun("year", "years")} golden · {accuracy(memories)} guesses right"
    if not @anniversaries.is_empty() {
      " · {golden_count(@anniversaries)} of {@anniversaries.size.with_noun("anniversary", "anniversaries")} golden"
    }
  </p>
}

fn golden_count(memories: [Memory]) -> Int {
  memories.count(memory => medal_for(memory) is :golden)
}
