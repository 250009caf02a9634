// What's worked out from a bracelet's finished years.
import ../../src/years { Memory }

pub fn target_of(memory: Memory) -> Text { memory.candidates[memory.target] }

// The numbers of the years whose target this was, even before a correction, oldest first.
pub fn years_as_target(thing: Str, memories: [Memory]) -> List<Int> {
  claim every memory in memories {
    if memory.target_now == thing { result.has(memory.number) }
  }

  claim every number in result {
    any memory in memories { memory.number == number and memory.target_now == thing }
  }

  memories.filter(memory => memory.target_now == thing).map(memory => memory.number)
}

// The years whose clue had this charm in it, newest first.
pub fn uses_of(word: Str, memories: [Memory]) -> List<Memory> {
  claim every memory in result { memories.has(memory) and jingles(memory, word) }
  claim every memory in memories {
    if jingles(memory, word) { result.has(memory) }
  }

  claim result.size == memories.count(memory => jingles(memory, word))

  memories.filter(memory => memory.clue.any(jingled => jingled == word)).reversed()
}

// What this charm has helped to mean, newest first.
pub fn meanings_of(word: Str, memories: [Memory]) -> List<Text> {
  // It has meant the target of each clue that it was in, whatever was guessed, and nothing else.
  claim every memory in memories {
    if jingles(memory, word) { result.has(memory.candidates[memory.target]) }
  }

  claim every thing in result {
    any memory in memories {
      jingles(memory, word) and memory.candidates[memory.target] == thing
    }
  }

  claim result.size == memories.count(memory => jingles(memory, word))

  uses_of(word, memories).map(target_of)
}

spec fn jingles(memory: Memory, word: Str) -> Bool {
  any charm in memory.clue { charm == word }
}

pub fn right_guesses(memory: Memory) -> Int {
  memory.guesses.count(it => it.place == memory.target)
}

pub table Medal | label: Str  | verdict: Str {
  golden        | "Golden"    | "Every guess was right."
  silver        | "Silver"    | "Some of you understood."
  tarnished     | "Tarnished" | "Nobody understood, but now you all know."
}

pub fn medal_for(memory: Memory) -> Medal {
  right = right_guesses(memory)
  if right == 0 { :tarnished } else if right == memory.guesses.size { :golden } else { :silver }
}

// How many of these years' guesses were right, as in "3 of 4".
pub fn accuracy(memories: [Memory]) -> Text {
  "{memories.sum(right_guesses)} of {memories.sum(memory => memory.guesses.size)}"
}
