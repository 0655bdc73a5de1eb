// The report at the end of the century: what was learned, and what became of the rest.
import icons { Icon }
import ./messages { Messages }
import ./plate { Plate }
import ./rules/calendar { final_year }
import ./rules/conclusions { Chapter, Conclusion }
import ./rules/outcome { Tally }
import ./state
import ./story { answer, explain, question }

pub view Ending(on.look_back) {
  live tally = outcome.tally(state.game)

  <main class="ending">
    <Messages/>
    <header>
      <hgroup>
        <p>"The final report, {final_year}"</p>
        <h2 tabindex="-1" autofocus>{verdict(@tally)}</h2>
      </hgroup>
      <button on.click={on.look_back()}><Icon name={icons.map}/>"See the dug field"</button>
      <dl class="figures">
        <div><dt>"Published"</dt><dd>{@tally.published}</dd></div>
        <div><dt>"Left for later"</dt><dd>{@tally.left}</dd></div>
        <div><dt>"Lost for good"</dt><dd>{@tally.lost}</dd></div>
      </dl>
    </header>
    <Plate/>
    <div class="chapters">
      for chapter in Chapter.all {
        <section class="chapter-{chapter.name}">
          <h3>{chapter.title}</h3>
          <ul>
            for paper in Conclusion.all.filter(one => one.chapter == chapter) {
              <Line paper={paper}/>
            }
          </ul>
        </section>
      }
    </div>
  </main>
}

fn verdict(tally: Tally) -> Str {
  if tally.published >= 35 { return "You can almost hear them." }
  if tally.published >= 24 { return "The house has people in it again." }
  if tally.lost > max(tally.published, tally.left) {
    if 2 * tally.struck > tally.lost { return "The machines got there first." }
    return "The story went on the spoil heap."
  }

  if tally.published >= 12 { return "A few rooms have come to light." }
  "The wheat keeps its secret."
}

view Line(paper: Conclusion) {
  match outcome.fate(state.game, paper) {
    :published => <li class="told">{answer(paper)}</li>
    :unpublished => <li class="left">
      {question(paper)}<small>"You had the evidence, but never published it."</small>
    </li>
    :waiting => <li class="left">
      {question(paper)}<small>"The answer is still in the ground, or in a jar."</small>
    </li>
    :lost(loss) => <li class="lost"><s>{question(paper)}</s><small>{explain(loss)}</small></li>
  }
}
