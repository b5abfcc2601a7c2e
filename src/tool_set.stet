// A set of numbered tools, with a bit for each. The bitset library would do, but proofs don't know
// what its counts give, and the lower bound rests on counts.
//
// Sets that are used together have to be made for the same number of tools.

pub type ToolSet { words: List<u64> }

pub fn ToolSet.empty(tool_count: Size) -> ToolSet {
  ToolSet { words: List.filled(tool_count.ceil_div(64), u64(0)) }
}

pub fn ToolSet.add(edit self, tool: Size) { @words[tool / 64] |= u64(1) << (tool % 64) }

pub inline fn ToolSet.copy_from(edit self, other: ToolSet) {
  require other.words.size == @words.size

  for at in 0..@words.size { @words[at] = other.words[at] }
}

// Returns how many tools the set then has.
pub inline fn ToolSet.add_all(edit self, other: ToolSet) -> ignorable Int {
  require other.words.size == @words.size

  var count = 0
  for at in 0..@words.size {
    @words[at] |= other.words[at]
    count += @words[at].count_ones()
  }

  count
}

pub fn ToolSet.count(self) -> Int { @words.sum(word => word.count_ones()) }

pub simd fn ToolSet.count_shared(self, other: ToolSet) -> Int {
  require other.words.size == @words.size

  var count = 0
  for at in 0..@words.size { count += (@words[at] & other.words[at]).count_ones() }
  count
}

pub fn ToolSet.has_all(self, other: ToolSet) -> Bool {
  require other.words.size == @words.size

  every at in 0..@words.size { other.words[at] & ~@words[at] == 0 }
}
