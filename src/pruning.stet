// Decides when the search gives up on a position that still has moves to try.
import ./position { Position }
import ./rings { Rings }
import ./rooms
import ./seams

// A check of the whole position costs far more than a step, so it's only made now and then.
pub const steps_per_check = 1000

pub type Pruner { rings: Rings, next_check: Int = steps_per_check }

pub fn Pruner.new(start: Position) -> Pruner { Pruner { rings: Rings.new(start) } }

// The search asks this about each position that it backs up to, after `steps` steps in all. Only a
// position that passes puts off the next check. So if one is hopeless, the one before it is checked
// too, and so on back to the cause.
pub fn Pruner.gives_up_on(edit self, position: Position, steps: Int) -> Bool {
  if steps < @next_check { return false }
  if @is_hopeless(position, steps) { return true }
  @next_check = steps + steps_per_check
  false
}

// These are all the reasons to give up, from the cheapest, and a new one belongs here. A reason may
// overlook a hopeless position. If it held of one that can be finished, solutions would be lost.
fn Pruner.is_hopeless(edit self, position: Position, steps: Int) -> Bool {
  seams.has_unmatched_edge(position)
    or rooms.has_misfit(position)
    or @rings.have_unfillable_hole(position, steps)
}
