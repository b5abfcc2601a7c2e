// The jobs and the rack in the form that the searches use, with a number for each tool.

import ./rules { Job }
import ./tool_set { ToolSet }

pub type Workshop {
  pub readonly places: Size,
  pub readonly tool_count: Size,
  // The tools that each job needs.
  pub readonly needs: List<ToolSet>,
}

pub fn Workshop.new(jobs: [Job], places: Size) -> Workshop {
  var numbers = Map<Text, Size>()
  for job in jobs {
    for tool in job.tools {
      if not numbers.has(tool) { numbers[tool] = numbers.size }
    }
  }

  needs = jobs.map(job => numbered(job.tools, numbers))
  Workshop { places, tool_count: numbers.size, needs }
}

pub fn Workshop.listed_order(self) -> List<Size> { List.filled_by(@needs.size, job => Size(job)) }

pub fn Workshop.no_tools(self) -> ToolSet { ToolSet.empty(@tool_count) }

fn numbered(tools: [Text], numbers: Map<Text, Size>) -> ToolSet {
  var set = ToolSet.empty(numbers.size)
  for tool in tools {
    set.add(numbers.get(tool) else panic("every tool has a number"))
  }

  set
}
