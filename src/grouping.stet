// A job whose tools are all needed by another job costs nothing if it's done beside that one. So
// the jobs are put in groups, each led by a job that needs all the group's tools, and only the
// leaders have to be ordered.

import ./workshop { Workshop }

pub type Groups {
  // Those that need the most tools come first.
  pub readonly leaders: List<Size>,
  leader_of: List<Size>,
}

pub fn Groups.new(shop: Workshop) -> Groups {
  claim shop.has_jobs(result.leaders)

  var leaders = List<Size>(), leader_of = shop.listed_order()
  for job in shop.listed_order().sorted_by(job => -shop.needs[job].count()) {
    match leaders.first_where(leader => shop.needs[leader].has_all(shop.needs[job])) {
      some(leader) => leader_of[job] = leader
      none => leaders.push(job)
    }
  }

  Groups { leaders, leader_of }
}

// Turns an order of the leaders into an order of all the jobs.
pub fn Groups.expand(self, shop: Workshop, leader_order: [Size]) -> List<Size> {
  claim is_permutation(result, shop.listed_order())

  var turn_of = List.filled(@leader_of.size, 0)
  for turn, leader in leader_order { turn_of[leader] = turn }
  shop.listed_order().sorted_by(job => turn_of[@leader_of[job]])
}
