// Puts what the search found into words.
import ./machine { Link, Step }
import ./route { Trace }
import ./scenario { Entry, Instruction, Prefix, Scenario }
import ./search { Finding, Verdict }

pub fn exit_code(verdict: Verdict) -> u8 {
  // A script that only asks whether the command succeeded never takes an unfinished search as safe.
  claim (result == 0) == (verdict is :safe)
  claim (result == 3) == (verdict is :inconclusive(_))

  match verdict {
    :safe => 0
    :violated(_) => 1
    :inconclusive(_) => 3
  }
}

pub fn text(given: Scenario, finding: Finding, has_stats: Bool = false) -> Text {
  claim result.starts_with("safe: ") == (finding.verdict is :safe)
  claim result.starts_with("inconclusive: ") == (finding.verdict is :inconclusive(_))

  states = counted(finding.state_count, "state")
  var lines: Text = match finding.verdict {
    :safe => "safe: no interleaving reaches forbidden memory\nThe search finished.\n"
    :violated(trace) => {
      "unsafe: {violation_text(given, trace)}\n{steps_text(given, trace.steps)}"
        + "No trace is shorter.\n"
    }
    :inconclusive(cleared) => {
      "inconclusive: the search reached its limit of {states}\n"
        + "Any trace has more than {counted(cleared, "step")}. To go on, raise --max-states.\n"
    }
  }

  if has_stats {
    lines.add("The search took {states} of {counted(finding.state_bits, "bit")}.\n")
  }

  lines
}

fn counted(count: Int, noun: Str) -> Text {
  "{count.with_commas()} {noun}{if count == 1 { "" } else { "s" }}"
}

fn violation_text(given: Scenario, trace: Trace) -> Text {
  last = trace.steps.last() else panic("a trace ends with its violation")
  deed = match (trace.violation, last) {
    (:freed_table(page), _) => "walks through the freed table {given.names[page]}"
    (:freed_frame(page), _) => "accesses the freed frame {given.names[page]}"
    (:stale_entry, :read(_, link, _, _) | :access(_, link)) => {
      "uses a stale entry, which leads {link_text(given, link)}"
    }
    (:conflict(remembered), :read(_, link, index, entry)) => {
      found = Link { prefix: link.prefix + [index], entry }
      "holds conflicting translations, {link_text(given, remembered)} and {link_text(given, found)}"
    }
    (:junk_entry, :read(_, link, index, _)) => "follows junk in {place(given, link, index)}"
    else => panic("only a read or an access is a violation")
  }

  "{actor(last)} {deed}"
}

fn steps_text(given: Scenario, steps: [Step]) -> Text {
  var lines = ""
  for index, step in steps {
    lines.add("{"{index + 1}".pad_start(4)}. {actor(step)} {step_text(given, step)}\n")
  }

  lines
}

fn actor(step: Step) -> Text {
  match step {
    :run(_) => "kernel"
    :land(_) => "memory"
    :flush(core, _) | :read(core, _, _, _) | :access(core, _) => "core {core + 1}"
  }
}

fn step_text(given: Scenario, step: Step) -> Text {
  match step {
    :run(instruction) => "runs {quoted(given.sequence[instruction])}"
    :land(instruction) => "shows {quoted(given.sequence[instruction])}"
    :flush(_, instruction) => "carries out {quoted(given.sequence[instruction])}"
    :read(_, link, index, found) => {
      "reads {place(given, link, index)} for {address(link.prefix + [index])}, "
        + "and finds {entry_text(given, found)}"
    }
    :access(_, link) => "accesses {entry_text(given, link.entry)} at {address(link.prefix)}"
  }
}

fn quoted(instruction: Instruction) -> Text { "line {instruction.line_number}: {instruction.text}" }

fn place(given: Scenario, link: Link, index: Size) -> Text {
  "{entry_text(given, link.entry)}[{index}]"
}

fn link_text(given: Scenario, link: Link) -> Text {
  "from {address(link.prefix)} to {entry_text(given, link.entry)}"
}

fn address(prefix: Prefix) -> Text { prefix.map(index => "{index}").join(".") }

// Writes an entry as the scenario would.
fn entry_text(given: Scenario, entry: Entry) -> Text {
  match entry {
    :empty => "empty"
    :junk => "junk"
    :to_table(page) | :to_frame(page, :read_write) => given.names[page]
    :to_frame(page, :read_only) => "{given.names[page]}:ro"
  }
}
