// The panel beside the field.
import widgets/tabs
import ./catalog { Catalog }
import ./jars { Jars }
import ./papers { Papers }
import ./season_buttons { SeasonButtons }
import ./selection { Leaf }
import ./state
import ./trench { Trench }

pub view Notebook() {
  <section class="notebook" aria-label="Notebook">
    <tabs.Tabs
      id="notebook"
      aria-label="Notebook"
      items={Leaf.all}
      selected={selection.leaf}
      on.select={selection.turn_to(value)}
    >
      view label(leaf) {
        {leaf.title}
        count = waiting_on(leaf)
        if count > 0 { <span class="badge primary">{count}</span> }
      }
    </tabs.Tabs>
    <tabs.Panel id="notebook" class="leaf" key={selection.leaf}>
      match selection.leaf {
        :trench => if selection.square is some(square) {
          <Trench square={square}/>
        } else {
          <Welcome/>
        }
        :store => <Jars/>
        :papers => <Papers/>
        :finds => <Catalog/>
      }
    </tabs.Panel>
    <SeasonButtons/>
  </section>
}

fn waiting_on(leaf: Leaf) -> Int {
  match leaf {
    :store => state.game.possible_readings().size
    :papers => state.game.publishable().size
    :trench | :finds => 0
  }
}

view Welcome() {
  <div class="welcome">
    <h2>"There's a house under the wheat."</h2>
    <p>
      "The dry summer of 1926 has drawn a Roman villa in pale lines. You have ten seasons, one in each decade, to learn who lived there."
    </p>
    <ol>
      <li><b>"Survey"</b>" to see which layers hold something."</li>
      <li><b>"Dig."</b>" Each layer can be dug only once."</li>
      <li><b>"Publish"</b>" what you find, to win the next grant."</li>
      <li>
        <b>"Leave some for later."</b>
        " Your successors will read pollen, seeds and soil, but only in earth that you stored or never touched."
      </li>
    </ol>
    <p class="prompt">"Choose a square of the field."</p>
  </div>
}
