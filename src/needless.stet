// Tries an update without each of its barriers, flushes and waits, one at a time.
import ./chart { Chart, changes_in }
import ./scenario { Action, Instruction, Scenario }
import ./search { StateLimit, Summary, Verdict }

// The search of an update without the instruction at this position. If it's safe, and so is the
// whole update, then that instruction is needless.
pub data Trial { instruction: Size, summary: Summary }

// The trials take turns, so that the limit still bounds the memory.
pub fn trials(given: Scenario, limit: StateLimit) -> List<Trial> {
  // Each barrier, flush and wait is tried once, in the file's order, and nothing else is.
  claim every position, instruction in given.sequence {
    (instruction.action is :barrier | :flush(_) | :wait)
      == any trial in result { trial.instruction == position }
  }

  claim every later in 1..result.size { result[later - 1].instruction < result[later].instruction }

  // Whoever deletes a line that's listed, and runs the checker again, is told that it's safe. For a
  // line that's called needed, they get a trace.
  claim every trial in result { trial.instruction < given.sequence.size }
  claim every trial in result {
    if search.explore(without(given, trial.instruction), limit) returns finding {
      is_verdict(trial.summary, finding.verdict)
    }
  }

  // The tables can be far larger than the update, so they're only charted and copied once.
  chart = Chart.new(given)
  var tried = List<Trial>(), shorter = given
  for position, instruction in given.sequence {
    invariant Scenario { ..shorter, sequence: given.sequence } == given

    if not is_candidate(instruction.action) { continue }
    shorter.sequence = given.sequence
    _ = shorter.sequence.remove(position)
    proof changes_are_kept(given.sequence, position)
    summary = search.summarize(shorter, chart, limit)
    tried.push(Trial { instruction: position, summary })
  }

  tried
}

// So one chart does for all the trials.
proof fn changes_are_kept(sequence: [Instruction], position: Size) {
  require position < sequence.size, is_candidate(sequence[position].action)
  claim identical(changes_in(sequence[..position] + sequence[position + 1..]), changes_in(sequence))
}

spec fn is_verdict(summary: Summary, verdict: Verdict) -> Bool {
  match summary.safety {
    :safe => verdict is :safe
    :unsafe => verdict is :violated(_)
    :inconclusive => verdict is :inconclusive(_)
  }
}

fn is_candidate(action: Action) -> Bool { action is :barrier | :flush(_) | :wait }

spec fn without(given: Scenario, position: Size) -> Scenario {
  Scenario { ..given, sequence: given.sequence[..position] + given.sequence[position + 1..] }
}
