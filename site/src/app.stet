import ./field { Field }
import ./state

view Page() {
  <div class="game">
    <header class="masthead">
      <hgroup>
        <h1>"Leave Some for Later"</h1>
        <p>"Field {state.field}"</p>
      </hgroup>
    </header>
    <main class="season"><Field/></main>
  </div>
}
