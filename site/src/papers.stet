// The questions about the villa: those that can be answered now, later, or have been already.
import ./money { pounds }
import ./rules/clues { Clue }
import ./rules/conclusions { Chapter, Conclusion }
import ./rules/outcome { loss_of }
import ./state
import ./story { answer, explain, question }

pub view Papers() {
  live ready = state.game.publishable()
  live open = Conclusion.all.filter(
    paper => not state.game.journal.papers.has(paper) and not @ready.has(paper)
  )
  live leads = @open.filter(paper => paper.evidence.any(clue => state.game.ground.has_found(clue)))

  <h2>"{state.game.journal.papers.size} of {Conclusion.all.size} conclusions published"</h2>
  <p class="muted">"Each is paid for once, when you have all of its evidence."</p>
  <ul class="papers ready" tabindex="-1">
    for paper in @ready {
      <li><b>{answer(paper)}</b><PublishButton paper={paper}/></li>
    }
  </ul>
  if not @leads.is_empty() {
    <h3>"Leads"</h3>
    <ul class="papers leads">
      for paper in @leads { <Lead paper={paper}/> }
    </ul>
  }
  if @open.size > @leads.size {
    <h3>"Open questions"</h3>
    for chapter in Chapter.all {
      questions = @open.filter(paper => paper.chapter == chapter and not @leads.has(paper))
      if questions.is_empty() { continue }
      <h4>{chapter.title}</h4>
      <ul class="papers questions" aria-label={chapter.title}>
        for paper in questions { <Question paper={paper}/> }
      </ul>
    }
  }
  if not state.game.journal.papers.is_empty() {
    <h3>"Published"</h3>
    <ul class="papers published">
      for paper in state.game.journal.papers.reversed() {
        <li><span>{answer(paper)}</span><span>{pounds(paper.grant)}</span></li>
      }
    </ul>
  }
}

pub view PublishButton(paper: Conclusion) {
  <button class="primary" on.click={state.play(:publish(paper), state.shown)}>
    "Publish for {pounds(paper.grant)}"
  </button>
}

// One piece of the evidence is enough to say where the rest was buried.
view Lead(paper: Conclusion) {
  <li>
    <b>{question(paper)}</b>
    <span>{pounds(paper.grant)}</span>
    for clue in paper.evidence {
      if state.game.ground.has_found(clue) {
        <small class="have">"✓ {clue.title}"</small>
      } else if loss_of(state.game.ground, clue) is some(loss) {
        <small class="gone">{explain(loss)}</small>
      } else {
        <small>"Needs {requirement(clue)}: {clue.room.title}, {clue.layer.name} layer"</small>
      }
    }
  </li>
}

view Question(paper: Conclusion) {
  <li>
    <span>{question(paper)}</span>
    <span>{pounds(paper.grant)}</span>
    <small>"Needs {paper.evidence.map(requirement).join(" and ")}"</small>
  </li>
}

fn requirement(clue: Clue) -> Text {
  match clue.kind {
    :trace(trace) if trace.year > state.game.season.year => "{trace.title} (from {trace.year})"
    :trace(trace) => trace.title
    :large | :small => "a {clue.kind.title()}"
  }
}
