// Pairs things off at the least total cost, one pair at a time, by Edmonds's blossom algorithm.
//
// Each unpaired vertex is the root of a tree, whose levels are by turns growing and shrinking.
// Every vertex has a radius, and a link can be used once the radii at its ends add up to its cost.
// When two trees touch, the pairs on the way between their roots are swapped, which makes one more.
// Since all the roots grow at the same rate, the pairs are always the cheapest that many can be.

pub data Link { a: Size, b: Size, cost: Int }

table Phase | rate: Int {
  growing   | 1
  shrinking | -1
  resting   | 0
}

// A link, as the vertex that it leaves a group from and the one that it goes to.
data Exit { inside: Size, outside: Size }

fn Exit.flipped(self) -> Exit { Exit { inside: @outside, outside: @inside } }

// A single vertex, or a blossom, which is an odd ring of smaller groups that acts as one vertex.
data Group {
  vertices: List<Size>,
  base: Size,                // This is the only vertex that isn't paired within the group.
  members: List<Size> = [],  // The ring starts at the member that has the base.
  joins: List<Exit> = [],    // Each leads from a member to the next.
  thickness: Int = 0,        // How much of its vertices' radii the blossom accounts for.
  phase: Phase = :growing,
  root: Size,
  up: Exit? = none,  // This leads toward the root.
}

pub type Matching {
  pub readonly mates: List<Size?>,
  links: List<Link>,
  groups: List<Group>,
  blossoms: List<Size> = [],  // Only the outermost are listed.
  outermost: List<Size>,
  // Radii and time are counted in halves of a cost, so that they stay whole.
  radii: List<Int>,
  time: Int = 0,
}

pub fn Matching.new(count: Size, take links: List<Link>) -> Matching {
  Matching {
    mates: List.filled_by(count, _ => none),
    links,
    groups: List.filled_by(count, vertex => Group {
      vertices: [vertex],
      base: vertex,
      root: vertex,
    }),
    outermost: List.filled_by(count, vertex => vertex),
    radii: List.filled(count, 0),
  }
}

// Makes one more pair, rearranging the others if that's cheaper, and returns what it adds to the
// total cost. That never falls from one call to the next. It's none if the links allow no more.
pub fn Matching.add_pair(edit self) -> Int? {
  loop {
    @advance(try @time_to_next_event())
    for blossom in copy @blossoms {
      if @groups[blossom] is Group { phase: :shrinking, thickness: 0, .. } { @expand(blossom) }
    }

    for i in 0..@links.size {
      link = copy @links[i]
      if @slack(link) == 0 and @use_link(link) { return @time }
    }
  }
}

fn Matching.slack(self, link: Link) -> Int { 2 * link.cost - @radii[link.a] - @radii[link.b] }

fn Matching.time_to_next_event(self) -> Int? {
  var soonest: Int? = none
  for link in @links {
    (a, b) = (@outermost[link.a], @outermost[link.b])
    speed = @groups[a].phase.rate + @groups[b].phase.rate
    if a == b or speed <= 0 { continue }
    time = @slack(link) / speed
    soonest = min(time, soonest else time)
  }

  for blossom in @blossoms {
    group = @groups[blossom]
    if group.phase is :shrinking { soonest = min(group.thickness, soonest else group.thickness) }
  }

  soonest
}

fn Matching.advance(edit self, time: Int) {
  @time += time
  for vertex, group in @outermost { @radii[vertex] += @groups[group].phase.rate * time }
  for blossom in @blossoms {
    @groups[blossom].thickness += @groups[blossom].phase.rate * time
  }
}

// Follows a link that has no slack left, and returns whether that made a pair.
fn Matching.use_link(edit self, link: Link) -> Bool {
  (a, b) = (@outermost[link.a], @outermost[link.b])
  if a == b { return false }
  exit = Exit { inside: link.a, outside: link.b }
  match (@groups[a].phase, @groups[b].phase) {
    (:growing, :resting) => @attach(exit.flipped())
    (:resting, :growing) => @attach(exit)
    (:growing, :growing) if @groups[a].root == @groups[b].root => @form_blossom(exit)
    (:growing, :growing) => {
      @join_trees(exit)
      return true
    }
    else => {}
  }

  false
}

fn Matching.place(edit self, group: Size, phase: Phase, up: Exit) {
  root = @groups[@outermost[up.outside]].root
  edit placed = @groups[group]
  (placed.phase, placed.root, placed.up) = (phase, root, up)
}

// Hangs a resting pair of groups on a tree.
fn Matching.attach(edit self, up: Exit) {
  group = @outermost[up.inside]
  base = @groups[group].base
  mate = @mates[base] else panic("a resting group is paired")
  @place(group, :shrinking, up)
  @place(@outermost[mate], :growing, Exit { inside: mate, outside: base })
}

fn Matching.exit_up(self, group: Size) -> Exit {
  @groups[group].up else panic("only a root has no way up")
}

// The groups from a vertex's own up to its root.
fn Matching.ancestors(self, vertex: Size) -> List<Size> {
  var path: List<Size> = [@outermost[vertex]]
  while @groups[path[path.size - 1]].up is some(up) { path.push(@outermost[up.outside]) }
  path
}

fn Matching.form_blossom(edit self, across: Exit) {
  var left = @ancestors(across.inside), right = @ancestors(across.outside)
  var fork = left[left.size - 1]
  while left.last() is some(shared) and right.last() == shared {
    fork = shared
    _ = (left.pop(), right.pop())
  }

  left.reverse()
  members = [fork] + left + right
  joins = left.map(it => @exit_up(it).flipped()) + [across] + right.map(it => @exit_up(it))
  vertices = members.flat_map(member => copy @groups[member].vertices)
  (base, root, up) = (@groups[fork].base, @groups[fork].root, @groups[fork].up)
  @blossoms.retain(blossom => not members.has(blossom))
  @groups.push(Group { vertices, base, members, joins, root, up })
  @expose(@groups.size - 1)
}

fn Matching.expose(edit self, group: Size) {
  for vertex in @groups[group].vertices { @outermost[vertex] = group }
  if not @groups[group].members.is_empty() { @blossoms.push(group) }
}

fn Matching.member_with(self, blossom: Size, vertex: Size) -> Size {
  @groups[blossom].members.find_where(member => @groups[member].vertices.has(vertex))
    else panic("the vertex is in the blossom")
}

// Opens a blossom that has shrunk to nothing. The even way round its ring, from where the tree
// comes in to the base, stays in the tree.
fn Matching.expand(edit self, blossom: Size) {
  var members = copy @groups[blossom].members, joins = copy @groups[blossom].joins
  up = @exit_up(blossom)
  var entry = @member_with(blossom, up.inside)
  if entry % 2 == 1 {
    members[1..].reverse()
    joins = joins.reversed().map(join => join.flipped())
    entry = members.size - entry
  }

  @blossoms.retain(other => other != blossom)
  for member in members {
    @expose(member)
    @groups[member].phase = :resting
  }

  @place(members[entry], :shrinking, up)
  for i in reverse 0..entry {
    @place(members[i], if i % 2 == 0 { :shrinking } else { :growing }, joins[i])
  }
}

fn Matching.join_trees(edit self, across: Exit) {
  roots = [across.inside, across.outside].map(vertex => @groups[@outermost[vertex]].root)
  ways = [across.inside, across.outside].flat_map(vertex => @ancestors(vertex))
  new_pairs = ways.filter(group => @groups[group].phase is :shrinking).map(it => @exit_up(it))
  for pair in new_pairs + [across] {
    @pair(@outermost[pair.inside], @outermost[pair.outside], pair)
  }

  for group in @outermost {
    if roots.has(@groups[group].root) { @groups[group].phase = :resting }
  }
}

fn Matching.pair(edit self, from: Size, to: Size, exit: Exit) {
  @move_base(from, exit.inside)
  @move_base(to, exit.outside)
  @mates[exit.inside] = exit.outside
  @mates[exit.outside] = exit.inside
}

// Pairs all of a group's vertices with each other, apart from `base`.
fn Matching.move_base(edit self, group: Size, base: Size) {
  if @groups[group].base == base { return }
  first = @member_with(group, base)
  members = rotated(@groups[group].members, first)
  joins = rotated(@groups[group].joins, first)
  @move_base(members[0], base)
  for i in 1..members.size by 2 { @pair(members[i], members[i + 1], joins[i]) }
  edit moved = @groups[group]
  (moved.base, moved.members, moved.joins) = (base, members, joins)
}

fn rotated<T: Copy + Owned>(items: [T], first: Size) -> List<T> { items[first..] + items[..first] }
