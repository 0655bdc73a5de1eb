import widgets/dialog
import widgets/toasts
import ./field { Field }
import ./move_button { pounds }
import ./seasons { Timeline }
import ./state
import ./surveying { Legend }
import ./advice { Advice }
import ./notebook { Notebook }

view Page() {
  <div class="game">
    <header class="masthead">
      <hgroup>
        <h1>"Leave Some for Later"</h1>
        <p>"Field {state.field}"</p>
      </hgroup>
      <Timeline/>
      <Accounts/>
    </header>
    <main class="season">
      <div class="site">
        <Field/>
        <Legend/>
        <Advice/>
      </div>
      <Notebook/>
    </main>
    <dialog.ConfirmDialog/>
    <toasts.ToastList/>
  </div>
}

view Accounts() {
  <dl class="accounts">
    <div><dt>"Funds"</dt><dd>{pounds(state.game.funds)}</dd></div>
    <div><dt>"Weeks left"</dt><dd>{state.game.weeks_left}</dd></div>
    <div><dt>"Free shelves"</dt><dd>{state.game.free_shelves()}</dd></div>
  </dl>
}
