// Following links between entries. Nothing here depends on their order, or minds a circle.
import ../share/entries { Ref }

// For each entry, those that it leads to.
pub type Links = Map<Ref, List<Ref>>

pub spec fn is_link(links: Links, from: Ref, to: Ref) -> Bool {
  links.get(from) is some(targets) and targets.has(to)
}

// How a search came to an entry. For one that it started at, `from` is none and `distance` is 0.
pub data Step { from: Ref?, distance: Int }

pub type Reached = Map<Ref, Step>

// Nothing is reached without a way there.
pub spec fn is_traceable(reached: Reached, links: Links, starts: [Ref]) -> Bool {
  every ref, step in reached {
    step.distance >= 0 and match step.from {
      none => starts.has(ref) and step.distance == 0
      some(from) => is_link(links, from, ref)
        and reached.get(from) is some(earlier)
        and earlier.distance + 1 == step.distance
    }
  }
}

// No start and no link is left out.
pub spec fn is_complete(reached: Reached, links: Links, starts: [Ref]) -> Bool {
  (every start in starts { reached.has(start) })
    and (every from, _ in reached { is_followed(reached, links, from) })
}

pub spec fn is_followed(reached: Reached, links: Links, from: Ref) -> Bool {
  every to: Ref {
    if is_link(links, from, to) { reached.has(to) }
  }
}

spec fn is_queued(reached: Reached, queue: [Ref]) -> Bool {
  (every ref in queue { reached.has(ref) }) and (every ref, _ in reached { queue.has(ref) })
}

// Returns the starts and all that they lead to, nearest first.
pub fn follow(links: Links, starts: [Ref]) -> Reached {
  claim is_traceable(result, links, starts)
  claim is_complete(result, links, starts)

  var reached = Map<Ref, Step>()
  for at, start in starts {
    invariant every ref, step in reached {
      starts.has(ref) and step.from is none and step.distance == 0
    }

    invariant every i in 0..at { reached.has(starts[i]) }

    reached[start] = Step { from: none, distance: 0 }
  }

  var queue = reached.keys(), done = 0
  while done < queue.size {
    invariant 0 <= done <= queue.size and is_traceable(reached, links, starts)
    invariant is_queued(reached, queue) and every start in starts { reached.has(start) }
    invariant every i in 0..done { is_followed(reached, links, queue[i]) }

    from = queue[done]
    distance = (reached.get(from) else never).distance + 1
    targets = links.get(from) else []
    for at, to in targets {
      invariant done < queue.size and queue[done] == from and is_traceable(reached, links, starts)
      invariant is_queued(reached, queue) and every start in starts { reached.has(start) }
      invariant every i in 0..done { is_followed(reached, links, queue[i]) }
      invariant reached.get(from) is some(step) and step.distance + 1 == distance
      invariant every i in 0..at { reached.has(targets[i]) }

      if reached.has(to) { continue }
      reached[to] = Step { from, distance }
      queue.push(to)
    }

    done += 1
  }

  reached
}

// Returns the way that a search took from one of its starts to `end`, including both.
pub fn way_to(reached: Reached, end: Ref) -> List<Ref> {
  claim result.size > 0 and result[result.size - 1] == end
  claim reached.get(result[0])?.from is none
  claim every i in 1..result.size { reached.get(result[i])?.from == result[i - 1] }

  var way: List<Ref> = [end], at = end
  while reached.get(at)?.from is some(from) {
    invariant way.size > 0 and way[0] == end and way[way.size - 1] == at
    invariant every i in 1..way.size { reached.get(way[i - 1])?.from == way[i] }

    way.push(from)
    at = from
  }

  way.reversed()
}
