// A short account of the method, for a coach who has to explain a placement to a parent.
pub view Method() {
  <section class="method screen-only" aria-label="How the board works">
    <div>
      <h3>"1. Correct the scores"</h3>
      <p>
        "Children seen by several evaluators show who marks high or low, and that’s taken off. An arrow marks a child whose column changed as a result."
      </p>
    </div>
    <div>
      <h3>"2. Fill from the top"</h3>
      <p>
        "Pinned children stay put. Each team then takes its goalkeepers, and the strongest children left who are young enough. A spare goalkeeper is held back if a lower team would go without."
      </p>
    </div>
    <div>
      <h3>"3. Look again"</h3>
      <p>
        "A close call could easily have gone the other way. Another score may settle it, or a coach can with a pin."
      </p>
    </div>
  </section>
}
