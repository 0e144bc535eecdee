// The buttons at the top of the page, which act on the study as a whole.
import icons { Icon }
import widgets/menus
import ./editor
import ./examples { Example }
import ./grid { Grid }
import ./labels_dialog { LabelsDialog }

pub view MenuBar() {
  var is_naming = false

  <div class="menu-bar">
    <menus.Menu>
      view label() { <Icon name={icons.book_open}/>"Examples" }
      for example in Example.all {
        <menus.MenuItem aria-label={example.title} on.click={editor.open_study(example.study())}>
          <span class="example">{example.title}<small>{example.hint}</small></span>
        </menus.MenuItem>
      }
    </menus.Menu>
    <button class="ghost" on.click={@is_naming = true}>
      <Icon name={icons.tag}/>"Names and scales"
    </button>
    <button class="ghost" on.click={editor.replace_grid(Grid.empty())}>
      <Icon name={icons.square_dashed}/>"Clear grid"
    </button>
    <button class="ghost" disabled={not editor.can_undo} on.click={editor.undo_step()}>
      <Icon name={icons.undo_2}/>"Undo"
    </button>
    <button class="ghost" disabled={not editor.can_redo} on.click={editor.redo_step()}>
      <Icon name={icons.redo_2}/>"Redo"
    </button>
    <a class="button" href="#publish"><Icon name={icons.arrow_down}/>"Export"</a>
  </div>
  if @is_naming { <LabelsDialog on.close={@is_naming = false}/> }
}
