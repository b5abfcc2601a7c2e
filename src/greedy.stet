// Builds a first order, by always going on to the job that best suits the tools that were just
// used.

import ./tool_set { ToolSet }
import ./workshop { Workshop }

pub fn order(shop: Workshop, jobs: [Size]) -> List<Size> {
  proved require shop.has_jobs(jobs)
  claim is_permutation(result, jobs)
  claim never panics

  sizes = shop.needs.map(tools => tools.count())
  var done = List<Size>(), left = copy jobs
  while not left.is_empty() {
    decreases left.size
    invariant is_permutation(done + left, jobs)
    invariant shop.has_jobs(done) and shop.has_jobs(left)

    recent = recent_tools(shop, done)
    best = left.find_min_by(job => {
      shared = shop.needs[job].count_shared(recent)
      (sizes[job] - shared, -shared)
    })

    done.push(left.remove(best else panic("a job is left")))
  }

  done
}

// Guesses what the rack holds: the tools of as many of the latest jobs as fit together, and
// those that it started with if they fit too.
fn recent_tools(shop: Workshop, done: [Size]) -> ToolSet {
  proved require shop.has_jobs(done)
  claim result.is_for(shop.tools.size)
  claim never panics

  var tools = shop.no_tools(), wider = shop.no_tools()
  for job in reverse done {
    if wider.add_all(shop.needs[job]) > shop.places { return tools }
    tools.copy_from(wider)
  }

  if wider.add_all(shop.held) > shop.places { tools } else { wider }
}
