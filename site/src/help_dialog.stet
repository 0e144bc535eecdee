// Explains the page's sums, and lists its keys.
import widgets/dialog
import widgets/shortcuts
import ./commands
import ./grid { most_per_group }

pub view HelpDialog(on.close) {
  <dialog.Dialog class="help" aria-label="How it works" on.close={on.close()}>
    <div class="halves">
      <article>
        <h2 tabindex="-1" autofocus>"How it works"</h2>
        <p>
          <strong>"Grouping"</strong>
          " can reverse a trend when the groups start from different places. That’s Simpson’s paradox. Spray two groups that each climb, with the second lower and further right."
        </p>
        <p>
          <strong>"Selection"</strong>
          " can reverse a trend when being counted depends on both measures. That’s Berkson’s paradox. Spray one rising cloud, and survey only a band that falls across it."
        </p>
        <p>
          <strong>"A trend"</strong>
          " is a least-squares line, with each person at the middle of their cell. It needs people in at least two columns. A reversal needs one slope above zero and the other below, however slightly."
        </p>
        <p>
          <strong>"A cell"</strong>
          " holds up to {most_per_group} people from each group. A share of them that isn’t whole is rounded up in some cells and down in others. If only that rounding reverses a survey, and it makes at least half of the gap between the slopes, the page puts it down to chance."
        </p>
      </article>
      <section>
        <h2>"Keys"</h2>
        <shortcuts.Sheet commands={commands.all}/>
        <p class="muted">"On the grid, the arrows move the brush and Enter paints."</p>
      </section>
    </div>
    <footer><button class="primary" on.click={on.close()}>"Close"</button></footer>
  </dialog.Dialog>
}
