// The line under the board, which counts the people in one cell.
import ./formatting { band_text, people_text }
import ./grid { Group, Spot }
import ./study { Study }
import ./swatches { GroupSwatch }

pub view Readout(study: Study, spot: Spot?) {
  <div id="readout" role="status">
    if spot is some(chosen) {
      <CellCounts study={study} spot={chosen}/>
    } else {
      <p>"Drag on the grid to paint, or point at a cell to count its people."</p>
      <p class="muted">
        "Each mark is one person. Solid marks were surveyed, and hollow ones were missed."
      </p>
    }
  </div>
}

view CellCounts(study: Study, spot: Spot) {
  (labels, cell) = (study.labels, study.grid.at(spot))
  across = "{labels.across.name.capitalized()} {band_text(labels.across, spot.column)}"
  up = "{labels.up.name} {band_text(labels.up, spot.row)}"
  (surveyed, missed) = (cell.count(spot, :surveyed), cell.count(spot, :missed))

  <p>
    "{across}, {up}: "
    <strong>"{people_text(cell.size(), labels)} = {surveyed} surveyed + {missed} missed"</strong>
  </p>
  <ul>
    for group in Group.all {
      if cell.size_of(group) == 0 { continue }
      <li>
        <GroupSwatch group={group}/>
        "{labels.group(group)}: {cell.size_of(group)} = {cell.surveyed(spot, group)} + {cell.missed(spot, group)}"
      </li>
    }
  </ul>
}
