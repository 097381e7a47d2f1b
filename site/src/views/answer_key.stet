// Marks the analysis against what was really planted in the season.
import icons { Icon }
import ../rules/ratings { Rated }
import ../season/answers { Answer, answers }

pub view AnswerKey(season: Int, history: List<Rated>, on.show: Answer, on.replay) {
  live found = answers.map(answer => answer.is_found(history))

  <section class="panel" id="answers">
    <header>
      <hgroup>
        <h2>"The answer key"</h2>
        <p role="status">
          "Season {season} is made up, so the truth is known. From the results alone, the page found {@found.count(it => it)} of the {answers.size} things planted in it."
        </p>
      </hgroup>
      <button on.click={on.replay()}><Icon name={icons.dices}/>"Replay with new luck"</button>
    </header>
    <div class="answers">
      for i, answer in answers {
        <button
          class="answer plain"
          aria-label="Show me: {answer.title}"
          on.click={on.show(answer)}
        >
          <strong>{answer.title}</strong>
          if @found[i] {
            <span class="mark ahead"><Icon name={icons.check}/>"Found"</span>
          } else {
            <span class="mark behind"><Icon name={icons.x}/>"Missed"</span>
          }
          <span class="story note">{answer.story} " " <span class="go">"Show me →"</span></span>
        </button>
      }
    </div>
  </section>
}
