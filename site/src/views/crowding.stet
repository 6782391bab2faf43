// The warning of a crowded row, for the stage and the finalists' cards.
import ../rules/row
import ../rules/species { Species }
import ../state
import ../words

pub view Crowding(tree: Species) {
  if not row.is_crowded(tree, state.street) { return }

  <div class="badge warning caution crowded">
    <strong>"Crowded"</strong>
    " "
    <span>"Give it at least {words.length(row.least_spacing(tree))}."</span>
  </div>
}
