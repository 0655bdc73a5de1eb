// The page: its masthead, and under that the dig, the report or the look back at the field.
import widgets/dialog
import ./advice { Advice }
import ./ending { Ending }
import ./field { Field }
import ./guide { Guide }
import ./layout
import ./legend { Legend }
import ./loading
import ./look_back { LookBack }
import ./messages { Messages }
import ./money { pounds }
import ./new_field { ChooseField }
import ./news { News }
import ./notebook { Notebook }
import ./selection
import ./state
import ./timeline { Timeline }
import ./trench { DigPanel }

// The save is only written by making a move, or by beginning a field.
claim never uses Storage.set except [state.play, state.start_new_field, loading.choose_first_field]

// No dig or finished villa is given up for a new field unless the player has said yes.
claim before state.start_new_field(_, _) { dialog.confirm returned true }

view Page() {
  <div class="game">
    <header class="masthead">
      <div>
        <h1>"Leave Some for Later"</h1>
        <div class="byline">
          <span>"Field {state.field}"</span>
          <button class="link" on.click={new_field.start_over()}>"New field"</button>
          <ChooseField/>
          <Guide/>
        </div>
      </div>
      if not state.game.is_over {
        <Timeline/>
        <Accounts/>
      }
    </header>
    if state.game.is_over { <Afterward/> } else { <Dig/> }
    <dialog.ConfirmDialog/>
  </div>
}

view Dig() {
  <main class="season">
    <Messages/>
    <div class="site">
      <div id="workface">
        <Field/>
        if layout.is_narrow and selection.square is some(square) { <DigPanel square={square}/> }
      </div>
      <Legend/>
      <Advice/>
    </div>
    <Notebook/>
    <News/>
  </main>
}

view Afterward() {
  var is_looking_back = false

  if @is_looking_back {
    <LookBack on.close={@is_looking_back = false}/>
  } else {
    <Ending
      on.look_back={
        selection.clear()
        @is_looking_back = true
      }
    />
  }
}

view Accounts() {
  <dl class="accounts">
    <div><dt>"Funds"</dt><dd>{pounds(state.game.funds)}</dd></div>
    <div><dt>"Weeks left"</dt><dd>{state.game.weeks_left}</dd></div>
    <div><dt>"Free shelves"</dt><dd>{state.game.free_shelves()}</dd></div>
  </dl>
}
