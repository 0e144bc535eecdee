// Who Got Counted: paint a population and a survey, and see how a true statistic can mislead.
import ./board { Board }
import ./examples { Example }

const first_study = Example.grades.study()

view Page() {
  <main class="page light">
    <header class="masthead">
      <hgroup>
        <h1>"Who Got Counted"</h1>
        <p>
          "Spray a population, paint who the survey reached, and watch a true trend turn around."
        </p>
      </hgroup>
    </header>
    <section class="sheet"><Board study={first_study}/></section>
  </main>
}
