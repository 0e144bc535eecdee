// Who Got Counted: paint a population and a survey, and see how a true statistic can mislead.
import icons { Icon }
import ./board { Board }
import ./editor
import ./findings { Findings }
import ./toolbox { Toolbox }

view Page() {
  <main class="page light">
    <header class="masthead">
      <hgroup>
        <h1>"Who Got Counted"</h1>
        <p>
          "Spray a population, paint who the survey reached, and watch a true trend turn around."
        </p>
      </hgroup>
      <div class="row">
        <button class="ghost" disabled={not editor.can_undo} on.click={editor.undo_step()}>
          <Icon name={icons.undo_2}/>"Undo"
        </button>
        <button class="ghost" disabled={not editor.can_redo} on.click={editor.redo_step()}>
          <Icon name={icons.redo_2}/>"Redo"
        </button>
      </div>
    </header>
    <div class="workbench">
      <Toolbox/>
      <section class="sheet easel"><Board/></section>
      <Findings/>
    </div>
  </main>
}
