// The figure as readers will get it.
import ./drawing { Drawing }
import ./editor
import ./figure { figure_of, figure_width }

live current = figure_of(editor.finished, editor.lens)

pub view FigurePanel() {
  <section id="publish" aria-labelledby="publish-title">
    <header>
      <hgroup>
        <h2 id="publish-title">"Show your readers"</h2>
        <p>
          "The charts and their caption follow what you paint, and the tab that you choose above."
        </p>
      </hgroup>
    </header>
    <div class="sheet">
      <svg
        id="figure"
        viewBox="0 0 {figure_width} {@current.height}"
        role="img"
        aria-label="{@current.headline}. {@current.caption}"
      >
        <Drawing picture={@current.picture}/>
      </svg>
    </div>
  </section>
}
