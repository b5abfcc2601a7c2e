// Checks the rack that a caller starts from.

import ./rules { Rack }

pub type RackFault = no_such_place | in_two_places

pub data ImpossibleRack { fault: RackFault, tool: Text }

pub ImpossibleRack is Shown {
  fn text(self) -> Text {
    match @fault {
      :no_such_place => "\"{@tool}\" is in a place that the rack doesn't have"
      :in_two_places => "\"{@tool}\" is in two places"
    }
  }
}

pub fn check(start: Rack, places: Size) fails ImpossibleRack {
  var seen = Set<Text>()
  for place, tool in start.tools {
    if not (0 <= place < places) { fail ImpossibleRack { fault: :no_such_place, tool } }
    if not seen.add(tool) { fail ImpossibleRack { fault: :in_two_places, tool } }
  }
}
