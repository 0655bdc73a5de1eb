// The field as the century left it, with its records, for someone who's reading the report.
import icons { Icon }
import widgets/tabs
import ./catalog { Catalog }
import ./field { Field }
import ./legend { Legend }
import ./messages { Messages }
import ./selection { Leaf }
import ./state
import ./surveying { Signals }
import ./trench { Strata }

pub view LookBack(on.close) {
  <main class="season">
    <Messages/>
    <div class="site">
      <header class="looking-back">
        <h2 tabindex="-1" autofocus>"The field as you left it"</h2>
        <button on.click={on.close()}><Icon name={icons.arrow_left}/>"Back to the report"</button>
      </header>
      <div id="workface"><Field/></div>
      <Legend/>
    </div>
    <section class="notebook" aria-label="Notebook">
      <tabs.Tabs
        id="records"
        aria-label="Notebook"
        items={[Leaf.trench, Leaf.finds]}
        selected={selection.leaf}
        on.select={selection.turn_to(value)}
      >
        view label(leaf) { {leaf.title} }
      </tabs.Tabs>
      <tabs.Panel id="records" class="leaf" key={selection.leaf}>
        if selection.leaf == :finds { <Catalog/> } else { <SquareRecord/> }
      </tabs.Panel>
    </section>
  </main>
}

view SquareRecord() {
  if selection.square is some(square) {
    <Strata square={square}>
      view undug(spot) { <p class="record">"Undug."</p><Signals spot={spot}/> }
    </Strata>
  } else {
    <p>"Choose a square to read its record."</p>
  }
}
