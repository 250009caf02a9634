// What's worked out from a bracelet's finished years.
import ../../src/years { Memory }

pub fn target_of(memory: Memory) -> Text { memory.candidates[memory.target] }

// The years whose clue had this charm in it, newest first.
pub fn uses_of(word: Str, memories: [Memory]) -> List<Memory> {
  memories.filter(memory => memory.clue.any(jingled => jingled == word)).reversed()
}

pub fn right_guesses(memory: Memory) -> Int {
  memory.guesses.count(it => it.place == memory.target)
}

pub table Medal | label: Str  | verdict: Str {
  golden        | "Golden"    | "Every guess was right."
  silver        | "Silver"    | "Some of you understood."
  tarnished     | "Tarnished" | "Nobody understood, but now you all know."
}

pub fn medal_for(memory: Memory) -> Medal {
  right = right_guesses(memory)
  if right == 0 { :tarnished } else if right == memory.guesses.size { :golden } else { :silver }
}

// How many of these years' guesses were right, as in "3 of 4".
pub fn accuracy(memories: [Memory]) -> Text {
  "{memories.sum(right_guesses)} of {memories.sum(memory => memory.guesses.size)}"
}
