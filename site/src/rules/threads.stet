// What it means for threads to be taken back to their starts. These are for the claims, and never
// run.
import ./plan { Step }

// Whether they have the same threads in the same order, apart from ways back.
pub spec fn only_goes_back(after: [Step], before: [Step]) -> Bool {
  if after.is_empty() or before.is_empty() { return after.is_empty() and before.is_empty() }
  is_taken_back(last_thread(after), last_thread(before))
    and only_goes_back(after[..last_jump(after)], before[..last_jump(before)])
}

// A thread is as it was. Or, if it ended elsewhere, it then retraces its way to its first hole.
spec fn is_taken_back(after: [Step], before: [Step]) -> Bool {
  after == before
    or (before.is_prefix_of(after)
      and (every i in before.size..after.size { after[i].move is :retrace })
      and before.last()?.to != before.first()?.to
      and after.last()?.to == before.first()?.to)
}

pub spec fn last_thread(steps: [Step]) -> [Step] { steps[last_jump(steps)..] }

spec fn last_jump(steps: [Step]) -> Int { steps.find_last_where(step => step.move is :jump) else 0 }

pub spec fn jumps(steps: [Step]) -> Int { steps.count(step => step.move is :jump) }

// Both begin the same new thread.
pub proof fn begins_alike(after: [Step], before: [Step], thread: [Step]) {
  require only_goes_back(after, before)
  require thread.size > 0 and every i, step in thread { (step.move is :jump) == (i == 0) }
  claim only_goes_back(after + thread, before + thread)
  claim last_thread(after + thread) == thread and last_thread(before + thread) == thread

  prove (after + thread)[after.size].move is :jump and (before + thread)[before.size].move is :jump
}

// Both add the same stitches to the same thread.
pub proof fn goes_on_alike(after: [Step], before: [Step], more: [Step]) {
  require only_goes_back(after, before) and after.size > 0
  require last_thread(after) == last_thread(before)
  require every step in more { step.move is not :jump }
  claim only_goes_back(after + more, before + more)
  claim last_thread(after + more) == last_thread(after) + more
  claim last_thread(before + more) == last_thread(after) + more
}
