// Tells a caller why a grid can't be changed as they asked.
import error
import ./grid { max_leaves, max_units }
import ./reconcile { Refusal }

pub fn error_for(refusal: Refusal) -> error.Error {
  match refusal {
    :locks_in_the_way(_) => error.conflict("That can't fit around the locks.", "locks_in_the_way")
    :too_large => error.conflict("That would take a total past {max_units} units.", "too_large")
    :originals_are_final => error.conflict(
      "Planners have overridden these forecasts, so their originals can't be corrected.",
      "originals_are_final",
    )
    :too_many_leaves => error.conflict(
      "A family can have at most {max_leaves} forecasts in one region and period.",
      "too_many_cells",
    )
  }
}
