// Calls the old scheduler, legacy/old_scheduler.py, by way of the glue in legacy.py. Nothing is
// proved about Python, so what it returns has to be audited.
import glue
import ./plan { Holder, Plan }

pub data OldRosters { draft: List<Holder>, repaired: List<Holder> }

pub port OldScheduler {
  schedule(plan: Plan) readonly within forever -> ok(OldRosters) | failed(glue.LibraryError)
}
