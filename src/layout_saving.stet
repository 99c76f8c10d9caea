// Replaces a hall's layout and its plan.
import server/db { Tx }
import server/http { Request }
import ./access { Engineer }
import ./layout { Layout }
import ./layout_refusals
import ./layout_rows
import ./layout_tags { Tagged }
import ./name { Name }
import ./publishing { Revision }

// The new plan is published in the same transaction. Otherwise the old one could briefly set a fan
// above a rating that has just been lowered.
pub fn replace_layout(
  engineer: Engineer,
  edit tx: Tx,
  request: Request,
  hall: Name,
  new: Layout,
) -> Tagged<Revision> {
  claim if succeeds {
    after publishing.next_revision(_, changed) returned _ {
      any publishing.bring_up_to_date(_, planned) returned _ {
        planned.hall.name == changed.hall.name
      }
    }
  }

  layout_refusals.check_names(new)
  locked = access.lock_for_engineer(engineer, edit tx, hall)
  layout_tags.check_if_match(edit tx, locked, request)
  old_zones = layout_rows.replace(edit tx, locked, new)

  // A failure is either saved before this lock is taken, or sees the new layout after the commit.
  locked_hall = locked.lock_hall(edit tx)
  layout_refusals.check_faults_kept(edit tx, locked_hall, old_zones)
  revision = publishing.next_revision(edit tx, locked_hall)
  publishing.bring_up_to_date(edit tx, locked)
  Tagged { body: revision, tag: layout_tags.renew(edit tx, locked_hall) }
}
