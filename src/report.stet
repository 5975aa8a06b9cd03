// Puts what the search found into words.
import ./machine { Link, Step }
import ./needless { Trial }
import ./route { Trace }
import ./scenario { Entry, Instruction, Prefix, Scenario }
import ./search { Finding, Verdict }

// `trials` is none unless they were asked for, and the verdict is safe.
pub fn exit_code(verdict: Verdict, trials: List<Trial>?) -> u8 {
  // A script that only asks whether the command succeeded never takes an unfinished search as safe.
  claim (result == 0) == (verdict is :safe and not has_unfinished(trials))
  claim (result == 3)
    == (verdict is :inconclusive(_) or (verdict is :safe and has_unfinished(trials)))

  match verdict {
    :safe => if trials is some(tried) and first_unfinished(tried) is not none { 3 } else { 0 }
    :violated(_) => 1
    :inconclusive(_) => 3
  }
}

spec fn has_unfinished(trials: List<Trial>?) -> Bool {
  trials is some(tried) and any trial in tried { trial.summary.safety is :inconclusive }
}

fn first_unfinished(trials: [Trial]) -> read Trial? {
  trials.first_where(trial => trial.summary.safety is :inconclusive)
}

pub fn text(
  given: Scenario,
  finding: Finding,
  has_stats: Bool = false,
  trials: List<Trial>? = none,
) -> Text {
  claim result.starts_with("safe: ") == (finding.verdict is :safe)
  claim result.starts_with("inconclusive: ") == (finding.verdict is :inconclusive(_))

  var lines: Text = match finding.verdict {
    :safe => "safe: no interleaving reaches forbidden memory\nThe search finished.\n"
    :violated(trace) => {
      "unsafe: {violation_text(given, trace)}\n{steps_text(given, trace.steps)}"
        + "No trace is shorter.\n"
    }
    :inconclusive(cleared) => {
      "inconclusive: the search reached its limit of {counted(finding.state_count, "state")}\n"
        + "Any trace has more than {counted(cleared, "step")}. To go on, raise --max-states.\n"
    }
  }

  if trials is some(tried) { lines.add(trials_text(given, tried)) }
  if has_stats { lines.add(stats_text(finding, trials else [])) }
  lines
}

const all_needed = "Every barrier, flush and wait is needed.\n"

fn trials_text(given: Scenario, trials: [Trial]) -> Text {
  // A line whose search didn't finish is never passed off as needed.
  claim (result == all_needed) == every trial in trials { trial.summary.safety is :unsafe }

  if trials.all(trial => trial.summary.safety is :unsafe) { return all_needed }

  var lines = ""
  for trial in trials {
    match trial.summary.safety {
      :safe => lines.add("needless: {quoted(given.sequence[trial.instruction])}\n")
      :inconclusive => lines.add("inconclusive: {quoted(given.sequence[trial.instruction])}\n")
      :unsafe => {}
    }
  }

  if first_unfinished(trials) is some(trial) {
    lines.add("Without each inconclusive line, the search reached its limit of ")
    lines.add("{counted(trial.summary.state_count, "state")}. To go on, raise --max-states.\n")
  }

  lines
}

// This is of the largest search, so that any higher limit lets them all finish.
fn stats_text(finding: Finding, trials: [Trial]) -> Text {
  var count = finding.state_count, bits = finding.state_bits
  for trial in trials {
    if trial.summary.state_count > count {
      count = trial.summary.state_count
      bits = trial.summary.state_bits
    }
  }

  "The search took {counted(count, "state")} of {counted(bits, "bit")}.\n"
}

fn counted(count: Int, noun: Str) -> Text {
  "{count.with_commas()} {noun}{if count == 1 { "" } else { "s" }}"
}

fn violation_text(given: Scenario, trace: Trace) -> Text {
  last = trace.steps.last() else panic("a trace ends with its violation")
  deed = match (trace.violation, last) {
    (:freed_table(page), _) => "walks through the freed table {given.names[page]}"
    (:freed_frame(page), _) => "accesses the freed frame {given.names[page]}"
    (:stale_entry, :read(_, link, _, _) | :access(_, link)) => {
      "uses a stale entry, which leads {link_text(given, link)}"
    }
    (:conflict(remembered), :read(_, link, index, found)) => {
      other = Link { prefix: link.prefix + [index], entry: found }
      "holds conflicting translations, {link_text(given, remembered)} and {link_text(given, other)}"
    }
    (:junk_entry, :read(_, link, index, _)) => "follows junk in {place(given, link, index)}"
    else => panic("only a read or an access is a violation")
  }

  "{actor(last)} {deed}"
}

fn steps_text(given: Scenario, steps: [Step]) -> Text {
  var lines = ""
  for index, step in steps {
    lines.add("{"{index + 1}".pad_start(4)}. {actor(step)} {step_text(given, step)}\n")
  }

  lines
}

fn actor(step: Step) -> Text {
  match step {
    :run(_) => "kernel"
    :land(_) => "memory"
    :flush(core, _) | :read(core, _, _, _) | :access(core, _) => "core {core + 1}"
  }
}

fn step_text(given: Scenario, step: Step) -> Text {
  match step {
    :run(instruction) => "runs {quoted(given.sequence[instruction])}"
    :land(instruction) => "shows {quoted(given.sequence[instruction])}"
    :flush(_, instruction) => "carries out {quoted(given.sequence[instruction])}"
    :read(_, link, index, found) => {
      "reads {place(given, link, index)} for {address(link.prefix + [index])}, "
        + "and finds {entry_text(given, found)}"
    }
    :access(_, link) => "accesses {entry_text(given, link.entry)} at {address(link.prefix)}"
  }
}

fn quoted(instruction: Instruction) -> Text { "line {instruction.line_number}: {instruction.text}" }

fn place(given: Scenario, link: Link, index: Size) -> Text {
  "{entry_text(given, link.entry)}[{index}]"
}

fn link_text(given: Scenario, link: Link) -> Text {
  "from {address(link.prefix)} to {entry_text(given, link.entry)}"
}

fn address(prefix: Prefix) -> Text { prefix.map(index => "{index}").join(".") }

// Writes an entry as the scenario would.
fn entry_text(given: Scenario, entry: Entry) -> Text {
  match entry {
    :empty => "empty"
    :junk => "junk"
    :to_table(page) | :to_frame(page, :read_write) => given.names[page]
    :to_frame(page, :read_only) => "{given.names[page]}:ro"
  }
}
