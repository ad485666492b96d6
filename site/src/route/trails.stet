// Divides the strokes among as few unbroken threads as there can be, by Hierholzer's method.
import ../rules/passes { Pass }
import ./network { Network }

// Passes that each begin where the one before ended. There's at least one.
pub type Trail = List<Pass>

type Walker { network: read Network, passes_left: List<Int> }

// If there's a `way`, the first trail has the same start and end as that.
pub fn trails(network: Network, is_retraced: [Bool], way: List<Pass> = []) -> List<Trail> {
  var walker = Walker { network, passes_left: is_retraced.map(it => if it { 2 } else { 1 }) }

  // A walk from a loose end can only get stuck at another. Once those are used, only loops are
  // left.
  for pass in way { walker.passes_left[pass.stroke] -= 1 }
  var open = List<Trail>()
  for node in 0..network.nodes.size {
    if walker.is_loose(node) { open.push(walker.walk(node, none)) }
  }

  // The way was kept from the other walks, so its two ends are the last that are loose.
  for pass in way { walker.passes_left[pass.stroke] += 1 }
  if way.first() is some(pass) { open.insert(0, walker.walk(network.from(pass), none)) }

  var all = List<Trail>()
  for trail in open { all.push(walker.with_detours(trail)) }
  for node in 0..network.nodes.size {
    ring = walker.walk(node, none)
    if not ring.is_empty() { all.push(walker.with_detours(ring)) }
  }

  all
}

fn Walker.is_loose(self, node: Size) -> Bool {
  @network.exits[node].sum(exit => @passes_left[exit.stroke]) % 2 == 1
}

// Goes as straight as it can at each node, as a quilter would, until there's nowhere left to go.
fn Walker.walk(edit self, start: Size, arrival: Pass?) -> List<Pass> {
  var walked = List<Pass>(), node = start, last = arrival
  while @straightest_exit(node, last) is some(pass) {
    @passes_left[pass.stroke] -= 1
    walked.push(pass)
    last = pass
    node = @network.to(pass)
  }

  walked
}

fn Walker.straightest_exit(self, node: Size, arrival: Pass?) -> Pass? {
  exits = @network.exits[node].filter(exit => @passes_left[exit.stroke] > 0)
  last = arrival else return exits.first()
  exits.max_by(exit => @network.straightness(last, exit))
}

// Sews each loop that's left as the trail comes to it.
fn Walker.with_detours(edit self, trail: Trail) -> Trail {
  var done = List<Pass>(), ahead = trail.reversed(), node = @network.from(trail[0])
  loop {
    ahead.append(@walk(node, done.last()).reversed())
    pass = ahead.pop() else return done
    done.push(pass)
    node = @network.to(pass)
  }
}
