part of scoring

// The score is the turn's forced swaps, and no run that begins before its `run_start` costs more.
spec fn is_exact(score: Score, turn: Int, order: [Size], shop: Workshop) -> Bool {
  score.swaps == forced_swaps(turn + 1, shop.start, shop.jobs, order, shop.places)
    and score.run_start < turn
    and every first in -1..score.run_start {
      cost_from(first, turn + 1, shop.start, shop.jobs, order, shop.places)
        <= cost_from(score.run_start, turn + 1, shop.start, shop.jobs, order, shop.places)
    }
}

proof fn next_is_exact(score: Score, scores: [Score], order: [Size], shop: Workshop) {
  spec turn = scores.size

  require turn < order.size, shop.has_jobs(order[..turn + 1])
  require every earlier, each in scores { is_exact(each, earlier, order, shop) }
  require is_next(score, order[..turn], scores, shop.needs[order[turn]], shop)

  claim is_exact(score, turn, order, shop)

  spec (start, jobs, places) = (shop.start, shop.jobs, shop.places)
  spec earliest = scores.last()?.run_start else -1
  prove every first in earliest..turn {
    run_cost(first, order[..turn], scores, shop.needs[order[turn]], shop) - places
      == cost_from(first, turn + 1, start, jobs, order, places)
  } by {
    numbers_count_tools(first, turn, order, shop)
  }

  // The runs that weren't tried were no costlier a turn ago, and have gained no more tools since.
  prove every first in -1..earliest {
    cost_from(first, turn + 1, start, jobs, order, places)
      <= cost_from(earliest, turn + 1, start, jobs, order, places)
  } by {
    forced.longer_run_gains_less(first, earliest, turn, start, jobs, order)
  }

  forced.last_run_is_costliest(turn + 1, start, jobs, order, places)
}

// A run has as many tools by their numbers as it has by their names.
proof fn numbers_count_tools(first: Int, last: Int, order: [Size], shop: Workshop) {
  require -1 <= first < last < order.size, shop.has_jobs(order[..last + 1])

  spec run = order[max(first, 0)..last]

  claim run_size(first < 0, run, shop.needs[order[last]], shop)
    == forced.tools_in(first, last + 1, shop.start, shop.jobs, order).size

  spec next = shop.needs[order[last]]
  spec numbers =
    range_list(0, next.capacity()).filter(tool => is_in_run(tool, first < 0, run, next, shop))
  prove every number in numbers {
    0 <= number < shop.tools.size
      and is_present_in(shop.tools[number], first, last + 1, shop.start, shop.jobs, order)
  }

  spec names = numbers.map(number => shop.tools[number])
  prove has_no_duplicates(numbers)
  forced.are_among_tools_in(names, first, last + 1, shop.start, shop.jobs, order)

  spec tools = forced.tools_in(first, last + 1, shop.start, shop.jobs, order)
  prove every tool in tools { names.has(tool) } by {
    prove every number, name in shop.tools {
      if name == tool and first < 0 and shop.held.has(number) { names.has(tool) }
    }

    prove every turn in max(first, 0)..last + 1 {
      if is_needed(tool, turn, shop.jobs, order) { names.has(tool) }
    } by {
      prove has_numbers_of(shop.needs[order[turn]], shop.jobs[order[turn]].tools, shop.tools)
      prove every number, name in shop.tools {
        if name == tool and shop.needs[order[turn]].has(number) { names.has(tool) }
      } by {
        prove is_in_run(number, first < 0, run, next, shop)
      }
    }
  }

  pigeonhole(tools, tool => tool, names)
}
