// A menu of the studies that have been replaced, any of which can be opened again.
import icons { Icon }
import widgets/menus
import ../rules/study { Study }
import ../sharing
import ../state
import ../words

pub view EarlierStudies() {
  if state.earlier.is_empty() { return }

  <menus.Menu class="ghost" popup_label="Earlier studies">
    view label() { <Icon name={icons.history}/>"Earlier studies" }
    for i, study in state.earlier key i {
      <menus.MenuItem on.click={sharing.reopen(study)}><Summary study={study}/></menus.MenuItem>
    }
  </menus.Menu>
}

view Summary(study: Study) {
  (street, when) = (study.street, study.times)

  <span class="summary">
    <span>"{words.street_title(street.heading)}, {words.length(street.block)}"</span>
    <small>
      "{when.city.label}, {words.years(study.age)}, {when.month.label} {words.hours(when.hours)}"
    </small>
    if street.trunks is not :middle {
      <small class="trunks">"Trunks {street.trunks.label.lower_ascii()}"</small>
    }
    if street.has_buildings() {
      <small class="heights">
        "Buildings {words.length(street.near_height)} on this side, {words.length(street.far_height)} across the road"
      </small>
    }
    <small>{study.finalists.trees.map(tree => tree.label).join(", ")}</small>
  </span>
}
