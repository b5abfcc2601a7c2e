// Gives each tool its place, once it's settled which tools each step takes out and puts in.

import ./rules { Job, Placed, Rack, Step }

// What each place holds, and where each tool is. Empty places take no memory, however many there
// are.
type Layout { tools: Map<Int, Text>, places: Map<Text, Size> }

// Fills in the steps' places, and returns the rack as the last step leaves it.
pub fn assign_places(edit steps: [Step], start: Rack, jobs: [Job]) -> Rack {
  var layout = Layout.new(start)
  for edit step in steps {
    step.unload_places = layout.take_out(step.unload)
    step.load_places = layout.put_in(step.load)
    step.job_tools = layout.find(Set.of(jobs[step.job].tools).keys())
  }

  Rack { tools: in_place_order(layout.tools), pinned: start.pinned }
}

pub fn in_place_order(tools: Map<Int, Text>) -> Map<Int, Text> {
  Map.of(tools.keys().sorted(), place => (place, tools[place]))
}

fn Layout.new(start: Rack) -> Layout {
  var places = Map<Text, Size>()
  for place, tool in start.tools { places[tool] = place }
  Layout { tools: start.tools, places }
}

// Returns the places that the tools were in.
fn Layout.take_out(edit self, tools: [Text]) -> List<Size> {
  var emptied = List<Size>()
  for tool in tools {
    place = @places[tool]
    emptied.push(place)
    @tools.swap_remove(place)
    @places.swap_remove(tool)
  }

  emptied
}

// Puts each tool in the lowest empty place, and returns those places.
fn Layout.put_in(edit self, tools: [Text]) -> List<Size> {
  var filled = List<Size>(), place: Size = 0
  for tool in tools {
    while @tools.has(place) { place += 1 }
    filled.push(place)
    @tools[place] = tool
    @places[tool] = place
  }

  filled
}

fn Layout.find(self, tools: [Text]) -> List<Placed> {
  tools.map(tool => Placed { tool, place: @places[tool] })
}
