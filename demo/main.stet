// Plans a morning's embroidery on a machine that holds four threads.

import rack { Job, Options }

fn main() {
  jobs = [
    Job { name: "Robin", tools: ["red", "brown", "white", "black"] },
    Job { name: "Sailboat", tools: ["blue", "white", "yellow"] },
    Job { name: "Rose", tools: ["red", "pink", "green"] },
    Job { name: "Bee", tools: ["yellow", "black", "white"] },
    Job { name: "Oak", tools: ["green", "brown"] },
    Job { name: "Whale", tools: ["blue", "gray", "white"] },
    Job { name: "Tulip", tools: ["pink", "green", "yellow"] },
  ]

  plan = rack.plan(jobs, 4)
  for step in plan.steps {
    if not step.unload.is_empty() { Console.print("  take out {step.unload.join(", ")}") }
    if not step.load.is_empty() { Console.print("  put in {step.load.join(", ")}") }
    Console.print(jobs[step.job].name)
  }

  as_listed = rack.plan(jobs, 4, Options { effort: 0 })
  Console.print("{plan.swaps} swaps, down from {as_listed.swaps} in the listed order.")
  Console.print("No order has fewer than {plan.lower_bound}.")
}
