// The buttons at the top of the page, which act on the study as a whole.
import icons { Icon }
import uploads
import widgets/menus
import ./earlier_menu { EarlierMenu }
import ./editor
import ./examples { Example }
import ./help_dialog { HelpDialog }
import ./history
import ./labels_dialog { LabelsDialog }
import ./study_file

pub view MenuBar() {
  var is_naming = false
  var is_helping = false

  <div class="menu-bar">
    <menus.Menu>
      view label() { <Icon name={icons.book_open}/>"Examples" }
      for example in Example.all {
        <menus.MenuItem aria-label={example.title} on.click={editor.open_study(example.study())}>
          <span class="menu-entry">{example.title}<small>{example.hint}</small></span>
        </menus.MenuItem>
      }
    </menus.Menu>
    <EarlierMenu/>
    <button class="ghost" on.click={@is_naming = true}>
      <Icon name={icons.tag}/>"Names and scales"
    </button>
    <button class="ghost" on.click={editor.clear_grid()}>
      <Icon name={icons.square_dashed}/>"Clear grid"
    </button>
    <div class="icons">
      <IconButton
        label="Undo"
        icon={icons.undo_2}
        disabled={not history.can_undo}
        on.click={editor.undo_step()}
      />
      <IconButton
        label="Redo"
        icon={icons.redo_2}
        disabled={not history.can_redo}
        on.click={editor.redo_step()}
      />
      <IconButton label="Save to a file" icon={icons.save} on.click={study_file.save()}/>
      <uploads.FileButton
        class="ghost icon"
        aria-label="Open a file"
        data-tip="Open a file"
        accept=".json"
        multiple={false}
        on.files={for file in value { study_file.open(file) }}
      >
        <Icon name={icons.folder_open}/>
      </uploads.FileButton>
      <IconButton
        label="How it works"
        icon={icons.circle_question_mark}
        on.click={@is_helping = true}
      />
    </div>
    <a class="button wide-only" href="#publish"><Icon name={icons.arrow_down}/>"Export"</a>
  </div>
  if @is_helping { <HelpDialog on.close={@is_helping = false}/> }
  if @is_naming { <LabelsDialog on.close={@is_naming = false}/> }
}

view IconButton(label: Str, icon: icons.Drawing, ...button) {
  <button class="ghost icon" aria-label={label} data-tip={label} ...><Icon name={icon}/></button>
}
