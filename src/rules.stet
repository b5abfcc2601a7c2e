// What jobs and steps are.

// Two tools are the same if their names are. A tool that's listed twice takes one place.
pub data Job { name: Text, tools: List<Text> }

pub fn Job.tool_count(self) -> Size { Set.of(@tools).size }

// Take out the tools in `unload`, put in those in `load`, and then do the job, which is given by
// its position in the caller's list.
pub data Step { job: Size, unload: List<Text>, load: List<Text> }
