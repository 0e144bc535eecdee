// Small samples of what the board draws, for buttons and keys.
import ./grid { Group, Reach }
import ./marks

pub view GroupSwatch(group: Group) {
  <svg class="swatch" viewBox="-5 -5 10 10" aria-hidden="true">
    <path d="M0 0{marks.symbol_of(group)}" fill={marks.color_of(group).hex}/>
  </svg>
}

pub view ReachSwatch(reach: Reach) {
  <svg class="swatch framed" viewBox="0 0 10 10" aria-hidden="true">
    <rect
      width="10"
      height="10"
      fill={marks.survey_color.hex}
      opacity={marks.paint_opacity(reach)}
    />
  </svg>
}
