// The menu of studies that have been replaced.
import icons { Icon }
import widgets/menus
import ./earlier_list
import ./editor
import ./formatting { people_text }

pub view EarlierMenu() {
  <menus.Menu class="ghost">
    view label() { <Icon name={icons.history}/>"Earlier studies" }
    for place, study in earlier_list.studies key place {
      (labels, headline) = (study.labels, study.words.trimmed().headline)
      <menus.MenuItem on.click={editor.open_study(study)}>
        <span class="menu-entry">
          if not headline.is_empty() { <strong>"{headline} "</strong> }
          "{labels.across.name.capitalized()} and {labels.up.name} "
          <small>{people_text(study.grid.total(:everyone), labels)}</small>
        </span>
      </menus.MenuItem>
    }
    if earlier_list.studies.is_empty() {
      <menus.MenuItem disabled>
        <span class="menu-entry">
          "None yet " <small>"A study of your own is kept here when it’s replaced."</small>
        </span>
      </menus.MenuItem>
    }
  </menus.Menu>
}
