// What's worked out from a bracelet's finished years.
import ../../src/years { Memory }

pub fn target_of(memory: Memory) -> Text { memory.candidates[memory.target] }

// The years whose clue had this charm in it, newest first.
pub fn uses_of(word: Str, memories: [Memory]) -> List<Memory> {
  memories.filter(memory => memory.clue.any(jingled => jingled == word)).reversed()
}
