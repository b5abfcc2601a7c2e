// A set of numbered tools, with a bit for each. The bitset library would do, but proofs don't know
// what its counts give, and the lower bound rests on counts.
//
// Sets that are used together have to be made for the same number of tools.

pub type ToolSet { words: List<u64> }

pub fn ToolSet.empty(tool_count: Size) -> ToolSet {
  claim result.is_for(tool_count)
  claim every tool: Int { not result.has(tool) }

  ToolSet { words: List.filled(tool_count.ceil_div(64), u64(0)) }
}

pub fn ToolSet.add(edit self, tool: Size) {
  proved require tool < @capacity()
  claim @capacity() == (old self).capacity()
  claim every other: Int { @has(other) == (other == tool or (old self).has(other)) }

  @words[tool / 64] |= u64(1) << (tool % 64)
}

pub inline fn ToolSet.copy_from(edit self, other: ToolSet) {
  require other.words.size == @words.size
  claim self == other

  for at in 0..@words.size { @words[at] = other.words[at] }
}

// Returns how many tools the set then has.
pub inline fn ToolSet.add_all(edit self, other: ToolSet) -> ignorable Int {
  require other.words.size == @words.size
  claim @capacity() == other.capacity()
  claim every tool: Int { @has(tool) == ((old self).has(tool) or other.has(tool)) }
  claim result == range_list(0, @capacity()).count(tool => @has(tool))

  var count = 0
  for at in 0..@words.size {
    invariant every i in 0..@words.size {
      @words[i] == if i < at { (old @words)[i] | other.words[i] } else { (old @words)[i] }
    }

    invariant count == @words[..at].sum(word => word.count_ones())

    @words[at] |= other.words[at]
    count += @words[at].count_ones()
  }

  proof words_are_counted(self, @words.size)
  count
}

pub fn ToolSet.count(self) -> Int { @words.sum(word => word.count_ones()) }

pub simd fn ToolSet.count_shared(self, other: ToolSet) -> Int {
  require other.words.size == @words.size

  var count = 0
  for at in 0..@words.size { count += (@words[at] & other.words[at]).count_ones() }
  count
}

pub fn ToolSet.has_all(self, other: ToolSet) -> Bool {
  require other.words.size == @words.size
  claim result == every tool: Int {
    if other.has(tool) { @has(tool) }
  }

  every at in 0..@words.size { other.words[at] & ~@words[at] == 0 }
}

pub spec fn ToolSet.capacity(self) -> Int { 64 * @words.size }

// Whether the set was made for this number of tools.
pub spec fn ToolSet.is_for(self, tool_count: Int) -> Bool {
  @capacity() == 64 * tool_count.ceil_div(64)
}

pub spec fn ToolSet.has(self, tool: Int) -> Bool {
  0 <= tool < @capacity() and has_bit(@words[tool / 64], tool % 64)
}

pub proof fn subset_is_no_larger(subset: ToolSet, set: ToolSet) {
  require subset.capacity() == set.capacity()
  require every tool: Int {
    if subset.has(tool) { set.has(tool) }
  }

  claim subset.count() <= set.count()

  words_are_counted(subset, subset.words.size)
  words_are_counted(set, set.words.size)
}

proof fn words_are_counted(set: ToolSet, words: Int) {
  require 0 <= words <= set.words.size
  decreases words
  claim set.words[..words].sum(word => word.count_ones())
    == range_list(0, 64 * words).count(tool => set.has(tool))

  if words > 0 {
    words_are_counted(set, words - 1)
    bits_are_counted(set, words - 1, 64)
  }
}

proof fn bits_are_counted(set: ToolSet, at: Int, bits: Int) {
  require 0 <= at < set.words.size, 0 <= bits <= 64
  decreases bits
  claim range_list(0, 64 * at + bits).count(tool => set.has(tool))
    == range_list(0, 64 * at).count(tool => set.has(tool)) + ones_below(set.words[at], bits)
  claim ones_below(set.words[at], 64) == set.words[at].count_ones()

  if bits > 0 { bits_are_counted(set, at, bits - 1) }
}

spec fn ones_below(word: u64, bits: Int) -> Int {
  if bits <= 0 or bits > 64 {
    0
  } else {
    ones_below(word, bits - 1) + Int((word >> (bits - 1)) & 1)
  }
}
