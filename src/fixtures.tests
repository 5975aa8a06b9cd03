// Makes the small scenarios that tests write out by hand.
import ./chart { Chart }
import ./frontier { Frontier, Sighting }
import ./parse
import ./plan { Plan }
import ./scenario { Scenario }
import ./space { Space }

// Returns the text of a file. A semicolon and a space in the sequence stand for a line break.
pub fn file_with(declarations: Str, sequence: Str) -> Text {
  "{declarations}\n{sequence.replace("; ", "\n")}\n"
}

pub fn scenario_with(declarations: Str, sequence: Str) -> Scenario {
  parse.scenario_from(file_with(declarations, sequence))
}

pub fn chart_with(declarations: Str, sequence: Str) -> Chart {
  Chart.new(scenario_with(declarations, sequence))
}

pub fn plan_with(declarations: Str, sequence: Str) -> Plan {
  Plan.new(scenario_with(declarations, sequence))
}

pub fn space_with(declarations: Str, sequence: Str) -> Space {
  Space.new(scenario_with(declarations, sequence))
}

// A machine that maps one frame, at the address 0.1.
pub const one_page = """
  cores 3
  frames data
  table root level 1 = leaf empty
  table leaf level 2 = empty data
  """

// A machine that maps x at 0.0 and y at 0.1, and has a table to spare.
const two_pages = """
  cores 1
  frames x y
  table root level 1 = leaf empty
  table leaf level 2 = x y
  table fresh level 2 = empty
  """

// Returns the space of an unsafe sequence on that machine, and its nearest violation.
pub fn sighted(sequence: Str) -> (Space, Sighting) {
  space = space_with(two_pages, sequence)
  var frontier = Frontier.new(space, space.first_states())
  while frontier.nearest?.depth != frontier.depth { frontier.advance(space, Int.max_value()) }
  (space, frontier.nearest else panic("it was just found"))
}
