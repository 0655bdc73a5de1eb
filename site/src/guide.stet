// The rules of the game, for someone in the middle of it.
import widgets/dialog
import ./state

pub view Guide() {
  var is_open = false

  <button class="link" on.click={@is_open = true}>"How to dig"</button>
  if @is_open {
    <dialog.Dialog class="guide" aria-label="A digger's guide" on.close={@is_open = false}>
      <h2 tabindex="-1" autofocus>"A digger's guide"</h2>
      <p>
        "Each square has three layers, and each can be dug once. Pale lines in the wheat are walls, and green patches are worth a look too."
      </p>
      <p><b class="signal-large">"Large finds"</b>" survive a shovel, and win the early grants."</p>
      <p>
        <b class="signal-small">"Small finds"</b>
        " need a trowel. Like a large find, each lies in just one square of its room."
      </p>
      <p>
        <b class="signal-organic">"Rich earth"</b>
        " holds traces that only a laboratory can read, and only from a jar. They run through a whole layer of a room, so you can dig one square and leave another. DNA lasts only in jars from 2006 on."
      </p>
      if state.shown.has_threats { <Threats/> }
      <p>
        <b>"In 2026 the villa is drawn."</b>
        " A room is sketched if you troweled any of its villa layer, and painted if a laboratory found a trace there. Your papers furnish it. Wherever you shoveled that layer, the page stays blank."
      </p>
      <button class="primary" on.click={@is_open = false}>"Back to the field"</button>
    </dialog.Dialog>
  }
}

view Threats() {
  <p>
    <b class="threat">"Three threats"</b>
    " are coming. The plow destroys the ruin layer, the gas main the ruin and the villa, and the bypass all three. Each is announced with its path, in red, and strikes as the next season ends. It leaves a scar: furrows, a pipe or a road. A destroyed layer gives nothing, and a destroyed floor is drawn blank unless you trowel some of that room's floor."
  </p>
  <p>
    <b class="protected">"Dig it first, or protect it."</b>
    " A fence spares a square from every threat, but you can't dig there before 2006. You can still survey it, and read its jars. The first costs 3 weeks' wages, the second 6, and so on, and there's no refund."
  </p>
}
