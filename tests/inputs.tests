// Builds the jobs, racks and options that the tests plan with.

import rack { Job, Options, Rack }
import random
import ./model { Tools, by_place, size_of }

// The model can try every order of a few jobs, but only one order of many.
pub type FewJobs = List<Tools> where it.size <= 5
pub type ManyJobs = List<Tools> where it.size <= 20

pub const as_listed = Options { effort: 0 }

// Each word is a job, and each of its letters is a tool.
pub fn jobs_of(words: Str) -> List<Job> {
  words.words().map(word => Job { name: word, tools: word.char_list().map(letter => "{letter}") })
}

pub fn job_of(name: Str, tools: Str) -> Job {
  Job { name, tools: tools.words().map(tool => Text(tool)) }
}

pub fn jobs_needing(needs: [Tools]) -> List<Job> {
  List.filled_by(needs.size, index => Job { name: "job {index}", tools: names_of(needs[index]) })
}

pub fn names_of(tools: Tools) -> List<Text> {
  var names = List<Text>()
  for tool in 0..6 {
    if (tools >> tool) & 1 == 1 { names.push("tool {tool}") }
  }

  names
}

pub fn tools_named(names: [Text]) -> Tools {
  var tools = 0
  for tool in 0..6 {
    if names.has("tool {tool}") { tools |= 1 << tool }
  }

  Tools(tools)
}

pub fn smallest_rack(needs: [Tools]) -> Size { needs.map(tools => size_of(tools)).max() else 0 }

// The words are a rack's tools from place 0 on, and "-" is an empty place.
pub fn rack_of(words: Str, pinned: [Text] = []) -> Rack {
  Rack {
    tools: by_place(words.words().map(word => if word == "-" { none } else { some(Text(word)) })),
    pinned,
  }
}

// Puts the tools in places that are chosen at random.
pub fn scattered(tools: [Text], places: Size, seed: Int) -> Rack {
  var rng = random.new(seed), order = List.filled_by(places, place => place)
  rng.shuffle(edit order)
  Rack { tools: Map.of_pairs(List.filled_by(tools.size, at => (order[at], Text(tools[at])))) }
}

// Makes jobs that each need from `fewest` to `most` of the tools.
pub fn random_jobs(
  seed: Int,
  count: Size,
  tool_count: Size,
  fewest: Size,
  most: Size,
) -> List<Job> {
  var rng = random.new(seed)
  tools = List.filled_by(tool_count, tool => "tool {tool}")
  List.filled_by(count, index => {
    size = Size(rng.between(fewest, most))
    Job { name: "job {index}", tools: rng.sample(tools, size) }
  })
}
