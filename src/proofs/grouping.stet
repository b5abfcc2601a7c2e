part of grouping

// A job whose tools' numbers are all another's needs no tool that the other doesn't.
proof fn numbers_cover_tools(leader: Size, job: Size, shop: Workshop) {
  require covers(leader, job, shop)
  claim every tool in shop.jobs[job].tools { shop.jobs[leader].tools.has(tool) }

  prove has_numbers_of(shop.needs[job], shop.jobs[job].tools, shop.tools)
}
