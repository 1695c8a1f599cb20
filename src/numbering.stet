// Numbers the lines of chunks that were read apart.
import ./entries { BadLine, Place, Problem }

// How many of a chunk's lines were read, and what's wrong with the next one if that isn't all.
pub data Tally { first: Place?, line_count: u32, problem: Problem? }

// `firsts` has each chunk's first line.
pub type Numbering { pub readonly firsts: List<Place>, next: Place }

pub fn Numbering.new() -> Numbering { Numbering { firsts: [], next: Place { file: 0, line: 1 } } }

// Takes the chunks in order, and fails at the first with a bad line.
pub fn Numbering.add(edit self, tally: Tally) {
  first = tally.first else @next
  @firsts.push(first)
  @next = first.after(tally.line_count)
  if tally.problem is some(problem) { fail BadLine { place: @next, problem } }
}
