// What the page has found in the open study, beside the board.
import widgets/tabs
import ./caption { caption, headline }
import ./comparison { Lens, compare }
import ./culprit_list { CulpritList }
import ./trend_table { TrendTable }
import ./viewing

pub view Findings() {
  <section class="sheet findings" aria-label="Findings">
    <tabs.Tabs
      id="lens"
      aria-label="What to compare"
      items={Lens.all}
      selected={viewing.lens}
      on.select={viewing.choose_lens(value)}
    >
      view label(lens) { <LensLabel lens={lens}/> }
    </tabs.Tabs>
    <tabs.Panel id="lens">
      <h2 id="headline" aria-live="polite">{headline(viewing.diagnosis)}</h2>
      <p id="caption">{caption(viewing.diagnosis, viewing.shown.labels)}</p>
      <TrendTable study={viewing.shown}/>
      if viewing.blamed is some(blame) {
        <CulpritList blame={blame} lens={viewing.lens} labels={viewing.shown.labels}/>
      }
    </tabs.Panel>
  </section>
}

// Each tab has its own verdict, so that a reversal isn't missed for being on the other one.
view LensLabel(lens: Lens) {
  live verdict = compare(viewing.shown.grid, lens).verdict()

  <span class="lens" data-lens={lens.name}>
    <strong>{lens.label}</strong>
    " "
    <span class="verdict" class.reversal={@verdict.is_reversal}>{@verdict.label}</span>
  </span>
}
