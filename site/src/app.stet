// Who Got Counted: paint a population and a survey, and see how a true statistic can mislead.
import widgets/toasts
import widgets/tooltips
import ./board { Board }
import ./commands
import ./double_clicks
import ./figure_panel { FigurePanel }
import ./findings { Findings }
import ./menu_bar { MenuBar }
import ./toolbox { Toolbox }
import ./unread_notice { UnreadNotices }

view Page() {
  <main
    class="page light"
    on.keydown={commands.take_key(event)}
    on.pointerdown={double_clicks.note_tap(event)}
  >
    <header class="masthead">
      <hgroup>
        <h1>"Who Got Counted"</h1>
        <p>
          "Spray a population, paint who the survey reached, and watch a true trend turn around."
        </p>
      </hgroup>
      <MenuBar/>
    </header>
    <UnreadNotices/>
    <div class="workbench">
      <Toolbox/>
      <section class="sheet easel"><Board/></section>
      <Findings/>
    </div>
    <FigurePanel/>
    <toasts.ToastList/>
    <tooltips.Tooltips/>
  </main>
}
