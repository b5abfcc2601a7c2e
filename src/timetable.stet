// Looks up when a tool is next needed. A turn is a position in the order of the jobs.

import ./rules { Job, is_needed }

pub type Timetable { turns: Map<Text, List<Size>>, end: Size }

pub fn Timetable.new(jobs: [Job], order: [Size]) -> Timetable {
  proved require every job in order { job < jobs.size }
  claim result.is_for(jobs, order)

  var turns = Map<Text, List<Size>>()
  for turn, job in order {
    invariant every tool: Text { lists_turns(turns_of(turns, tool), tool, turn, jobs, order) }

    for at, tool in jobs[job].tools {
      invariant every other: Text {
        lists_turns(
          turns_of(turns, other),
          other,
          turn + Int(jobs[job].tools[..at].has(other)),
          jobs,
          order,
        )
      }

      turns.get_or_insert(tool, []).push(turn)
    }
  }

  Timetable { turns, end: order.size }
}

// Returns the first turn, from this one on, at which the tool is needed. If there's none, it
// returns the number of turns.
pub fn Timetable.next_use(self, tool: Text, from: Size) -> Size {
  turns = @turns.get(tool) else return @end
  turns.get(turns.partition_point(turn => turn < from)) else @end
}

pub proof fn next_use_is_first(
  uses: Timetable,
  tool: Text,
  from: Size,
  jobs: [Job],
  order: [Size],
) {
  require uses.is_for(jobs, order), from <= order.size, tool.size <= Size.max_items()
  claim from <= uses.next_use(tool, from) <= order.size
  claim uses.next_use(tool, from) == order.size
    or is_needed(tool, uses.next_use(tool, from), jobs, order)
  claim every turn in from..uses.next_use(tool, from) { not is_needed(tool, turn, jobs, order) }
}

pub spec fn Timetable.is_for(self, jobs: [Job], order: [Size]) -> Bool {
  @end == order.size and every tool: Text {
    lists_turns(turns_of(@turns, tool), tool, order.size, jobs, order)
  }
}

spec fn turns_of(turns: Map<Text, List<Size>>, tool: Text) -> [Size] { turns.get(tool) else [] }

// The list has just the turns before `end` at which the tool is needed, in order.
spec fn lists_turns(turns: [Size], tool: Text, end: Int, jobs: [Job], order: [Size]) -> Bool {
  (every turn in turns { turn < end and is_needed(tool, turn, jobs, order) })
    and (every turn in 0..end {
      not is_needed(tool, turn, jobs, order) or any listed in turns { listed == turn }
    })
    and every j in 0..turns.size {
      every i in 0..j { turns[i] <= turns[j] }
    }
}
