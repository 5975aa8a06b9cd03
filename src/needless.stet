// Tries an update without each of its barriers, flushes and waits, one at a time.
import ./scenario { Action, Scenario }
import ./search { StateLimit, Summary }

// The search of an update without the instruction at this position. If it's safe, and so is the
// whole update, then that instruction is needless.
pub data Trial { instruction: Size, summary: Summary }

// The trials take turns, so that the limit still bounds the memory.
pub fn trials(given: Scenario, limit: StateLimit) -> List<Trial> {
  var tried = List<Trial>()
  for position, instruction in given.sequence {
    if not is_candidate(instruction.action) { continue }
    summary = search.summarize(without(given, position), limit)
    tried.push(Trial { instruction: position, summary })
  }

  tried
}

fn is_candidate(action: Action) -> Bool { action is :barrier | :flush(_) | :wait }

fn without(given: Scenario, position: Size) -> Scenario {
  var shorter = given
  _ = shorter.sequence.remove(position)
  shorter
}
