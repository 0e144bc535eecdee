// The buttons that choose a brush.
import icons { Icon }
import ./brush { Tool, Width }
import ./editor
import ./grid { Group, Reach }
import ./painting
import ./swatches { GroupSwatch, ReachSwatch }
import ./viewing

pub view Toolbox() {
  <aside class="toolbox" aria-label="Brushes">
    <section>
      <h2>"Spray people"</h2>
      <div class="tools">
        for group in Group.all {
          <ToolButton tool={:spray(group)} label="{viewing.shown.labels.group(group)}">
            <GroupSwatch group={group}/>
          </ToolButton>
        }
        <ToolButton tool={:erase} label="Erase people"><Icon name={icons.eraser}/></ToolButton>
        <ToolButton tool={:inspect} label="Just look"><Icon name={icons.search}/></ToolButton>
      </div>
    </section>
    <section>
      <h2>"Paint who is surveyed"</h2>
      <div class="tools">
        for reach in Reach.all {
          <ToolButton tool={:survey(reach)} label={reach.label}>
            <ReachSwatch reach={reach}/>
          </ToolButton>
        }
        <button
          class="tool"
          disabled={painting.chosen_brush.tool is not :survey(_)}
          on.click={
            if painting.chosen_brush.tool is :survey(reach) { editor.survey_everywhere(reach) }
          }
        >
          <Icon name={icons.paint_bucket}/>"Fill every cell"
        </button>
      </div>
    </section>
    <section>
      <h2>"Brush size"</h2>
      <div class="segmented" role="group" aria-label="Brush size">
        for width in Width.all {
          <button
            aria-pressed={painting.chosen_brush.width == width}
            on.click={painting.choose_width(width)}
          >
            {width.label}
          </button>
        }
      </div>
    </section>
  </aside>
}

view ToolButton(tool: Tool, label: Str, children: view()) {
  <button
    class="tool"
    aria-pressed={painting.chosen_brush.tool == tool}
    on.click={painting.choose_tool(tool)}
  >
    children()
    // A name that's too long loses its end, whichever side that's on.
    <span dir="auto">{label}</span>
  </button>
}
