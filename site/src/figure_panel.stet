// The figure as readers will get it.
import browser
import icons { Icon }
import widgets/toasts
import ./drawing { Drawing }
import ./figure { figure_of }
import ./layout { Layout }
import ./png_file { png_of }
import ./saving
import ./svg_file { svg_text }
import ./viewing
import ./words_dialog { WordsDialog }

var layout: Layout = if Window.matches_media("(min-width: 600px)") {
  :side_by_side
} else {
  :stacked
}

live current = figure_of(saving.finished, viewing.lens, layout: @layout)
live file_name = "who-got-counted-{viewing.lens.name}{@layout.file_suffix}"
live is_empty = saving.finished.grid.total(:everyone) == 0

fn download_svg() {
  Files.download(File([svg_text(@current)], "{@file_name}.svg", type: "image/svg+xml"))
}

action download_png() {
  skip if running

  name = "{@file_name}.png"
  if await png_of(@current) is some(picture) {
    Files.download(File([picture], name, type: "image/png"))
  } else {
    toasts.show("This browser couldn’t make a PNG. Try the SVG.", kind: :error)
  }
}

action copy_caption() {
  skip if running

  if await Clipboard.write(@current.story.to_copy()) {
    toasts.show("The caption is copied.", kind: :success)
  } else {
    toasts.show("This browser wouldn’t copy the caption.", kind: :error)
  }
}

pub view FigurePanel() {
  var is_writing = false

  <section id="publish" aria-labelledby="publish-title">
    <header>
      <hgroup>
        <h2 id="publish-title">"Show your readers"</h2>
        <p>
          "The charts and their caption follow what you paint, and the tab that you choose above."
        </p>
      </hgroup>
      <div class="row">
        <button disabled={@is_empty} on.click={copy_caption()}>
          <Icon name={icons.copy_icon}/>"Copy caption"
        </button>
        <button disabled={@is_empty} on.click={download_svg()}>"Download SVG"</button>
        <button class="primary" disabled={@is_empty} on.click={download_png()}>
          <Icon name={icons.download}/>"Download PNG"
        </button>
      </div>
    </header>
    <div class="row choices">
      <button on.click={@is_writing = true}><Icon name={icons.pen_line}/>"Your words"</button>
      <div class="segmented" role="group" aria-label="Layout">
        for choice in Layout.all {
          <button aria-pressed={@layout == choice} on.click={@layout = choice}>
            {choice.label}
          </button>
        }
      </div>
    </div>
    <div class="sheet">
      <svg
        id="figure"
        class.stacked={@layout == :stacked}
        viewBox="0 0 {@current.width} {@current.height}"
        role="img"
        aria-label="{@current.story.title()}. {@current.story.description()}"
      >
        <Drawing picture={@current.picture}/>
      </svg>
    </div>
  </section>
  if @is_writing { <WordsDialog on.close={@is_writing = false}/> }
}
