// Small samples of what the board draws, for buttons and keys.
import ./grid { Group, Reach, Who }
import ./marks { color_of }

pub view GroupSwatch(group: Group) {
  <svg class="swatch" viewBox="-5 -5 10 10" aria-hidden="true">
    <path d="M0 0{marks.symbol_of(group)}" fill={color_of(:group(group)).hex}/>
  </svg>
}

pub view ReachSwatch(reach: Reach) {
  <svg class="swatch framed" viewBox="0 0 10 10" aria-hidden="true">
    <rect
      width="10"
      height="10"
      fill={marks.survey_color.hex}
      opacity={marks.paint_opacity(reach)}
    />
  </svg>
}

pub view WhoSwatch(who: Who) {
  if who is :group(group) {
    <GroupSwatch group={group}/>
  } else {
    <svg class="swatch" viewBox="-5 -5 10 10" aria-hidden="true">
      match who {
        :everyone => <path d="M-5 0h10" stroke={color_of(who).hex} stroke-width="2"/>
        :surveyed => <path d="M-5 0h4m2 0h4" stroke={color_of(who).hex} stroke-width="2"/>
        else => <circle r="2.8" fill="none" stroke={color_of(who).hex}/>
      }
    </svg>
  }
}
