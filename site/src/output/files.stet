// A plan as files for a machine's software. Lengths are written exactly, so that the rules still
// hold for the numbers in the file.
import ../geometry/point { Point, inch }
import ../rules/plan { Plan }
import ../units { Units }
import ./paths

pub table Format | label: Str | purpose: Str {
  csv            | "CSV"      | "Every stitch point in order, with each jump marked"
  dxf            | "DXF"      | "For quilting software, with one line for each thread"
  svg            | "SVG"      | "At full size, for a plotter or a drawing program"
}

pub fn Format.write(self, plan: Plan, units: Units) -> Text {
  match self {
    :csv => csv(plan, units)
    :dxf => dxf(plan, units)
    :svg => svg(plan, units)
  }
}

// The points of each unbroken thread.
pub fn threads_of(plan: Plan) -> List<List<Point>> {
  // They're all the plan's points in order, and each jump begins a thread.
  claim result.flat_map(thread => thread) == plan.steps.map(step => step.to)
  claim result.size == plan.steps.count(step => step.move is :jump)

  // A machine sews along a thread's line, so that never spans a jump.
  claim every thread in result { thread.size > 0 and is_stitched(thread, plan) }

  var threads = List<List<Point>>()
  for done, step in plan.steps {
    invariant threads.flat_map(thread => thread) == plan.steps[..done].map(it => it.to)
    invariant threads.size == plan.steps[..done].count(it => it.move is :jump)
    invariant every thread in threads { thread.size > 0 and is_stitched(thread, plan) }
    invariant done == 0 or threads.last()?.last() == plan.steps[done - 1].to

    if step.move is :jump { threads.push([]) }
    threads[threads.size - 1].push(step.to)
  }

  threads
}

spec fn is_stitched(thread: [Point], plan: Plan) -> Bool {
  every k in 1..thread.size {
    any i in 1..plan.steps.size {
      plan.steps[i].move is not :jump
        and (plan.steps[i - 1].to, plan.steps[i].to) == (thread[k - 1], thread[k])
    }
  }
}

// A ten-thousandth of an inch is 0.00254 millimeters.
fn exact(length: Int, units: Units) -> Text {
  match units {
    :inches => "{length / inch}.{(length % inch).zero_pad(4)}"
    :millimeters => "{length * 254 / 100_000}.{(length * 254 % 100_000).zero_pad(5)}"
  }
}

// A machine measures from the front left corner of its area, so its y points up.
fn machine_position(point: Point, plan: Plan, units: Units) -> (Text, Text) {
  (exact(point.x, units), exact(plan.design.area.height - point.y, units))
}

fn csv(plan: Plan, units: Units) -> Text {
  var text = "x_{units.symbol},y_{units.symbol},move\n"
  for step in plan.steps {
    (x, y) = machine_position(step.to, plan, units)
    text.add("{x},{y},{step.move.name}\n")
  }

  text
}

// This is release 12 of the format, which is the one that most programs read. Each value is on the
// line after a code that says what it is.
fn dxf(plan: Plan, units: Units) -> Text {
  unit_code = if units is :inches { 1 } else { 4 }
  var words = "0 SECTION 2 HEADER 9 $ACADVER 1 AC1009 9 $INSUNITS 70 {unit_code} 0 ENDSEC "
  words.add("0 SECTION 2 ENTITIES ")
  for thread in threads_of(plan) {
    words.add("0 POLYLINE 8 0 66 1 10 0 20 0 30 0 70 0 ")
    for point in thread {
      (x, y) = machine_position(point, plan, units)
      words.add("0 VERTEX 8 0 10 {x} 20 {y} 30 0 ")
    }

    words.add("0 SEQEND 8 0 ")
  }

  words.add("0 ENDSEC 0 EOF ")
  words.replace(" ", "\r\n")
}

// Jumps aren't drawn, since a program that imports the file would sew them.
fn svg(plan: Plan, units: Units) -> Text {
  (width, height) = (plan.design.area.width, plan.design.area.height)
  size = "width='{exact(width, units)}{units.symbol}' height='{exact(height, units)}{units.symbol}'"
  lines = threads_of(plan).map(thread => "<path d='{paths.through(thread)}'/>")
  """
    <svg xmlns='http://www.w3.org/2000/svg' {size} viewBox='0 0 {width} {height}'>
    <g fill='none' stroke='black' stroke-width='200' stroke-linecap='round' stroke-linejoin='round'>
    {lines.join("\n")}
    </g>
    </svg>

    """
}
