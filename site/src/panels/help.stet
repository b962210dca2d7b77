// The fable, a key to the map, and a guide to the workshop.
import icons { Icon }
import ../art/buildings { Building }
import ../art/symbols { Salt, Sign, Sponge, Wetness }
import ../box

pub view Help() {
  var is_open = false

  <button class="ghost" aria-label="How to play" on.click={@is_open = true}>
    <Icon name={icons.book_open}/>
    <span class="wide-only">"How to play"</span>
  </button>
  if @is_open {
    <box.Dialog class="help" aria-label="The fable and the rules" on.close={@is_open = false}>
      <h2 tabindex="-1" autofocus>"The donkey and the river"</h2>
      <p class="fable">
        "A donkey carrying salt slipped in a river, and got up with a lighter load. "
        "The next day he fell in on purpose. But that day, he was carrying sponges."
      </p>
      <Scales/>
      <Key/>
      <p>
        "Tap or drag from place to place to fill every order. Milo can use a road again, and "
        "needn't come home. The wider the ribbon beside your line, the heavier his load."
      </p>
      <WorkshopGuide/>
      <button class="primary" on.click={@is_open = false}>"Let's play"</button>
    </box.Dialog>
  }
}

view WorkshopGuide() {
  <h3>"A valley of your own"</h3>
  <p>
    <b>"Make your own"</b>" opens the workshop, with a copy of the valley that you're in. "
    "Tap a road or a place to change it, or use Tab and Enter. There can be three sellers and "
    "four buyers. After each change, Milo tells you whether it can be done."
  </p>
  <p>
    "Give it a name, and "<b>"Keep it"</b>" puts it on the shelf, "<b>"Our valleys"</b>
    ", which holds twelve. Then "<b>"Copy link"</b>" lets you send it to someone. "
    "To give it another name, press "<b>"Rename"</b>" beside it on the shelf. "
    "It keeps its route and its carrots."
  </p>
}

pub view Scales() {
  <ul class="scales">
    <li><svg viewBox="-15 -15 30 30" aria-hidden="true"><Salt/></svg>"Salt "<b>"weighs 1"</b></li>
    for i, wetness in Wetness.all key i {
      <li>
        <svg viewBox="-15 -15 30 30" aria-hidden="true"><Sponge wetness={wetness}/></svg>
        "A {wetness.name} sponge "
        <b>"weighs {i + 1}"</b>
      </li>
    }
  </ul>
}

view Key() {
  <ul class="key">
    <Entry name="A ford" does="dissolves as much salt as its sign says, and soaks every sponge.">
      <Sign terrain={:ford(2)}/>
    </Entry>
    <Entry name="Sunshine" does="makes soaked sponges damp, and damp ones dry.">
      <Sign terrain={:sun}/>
    </Entry>
    <Entry
      name="A hill"
      does="has a limit, from either side. With any more than that, Milo sits down."
    >
      <Sign terrain={:hill(6)}/>
    </Entry>
    <Entry name="A seller" does="loads all that they have, the first time he comes by.">
      <g transform="translate(0 19) scale(0.75)"><Building site={:salt_pans}/></g>
    </Entry>
    <Entry name="A buyer" does="takes what they still want, wettest sponges first.">
      <g transform="translate(0 19) scale(0.75)"><Building site={:baker}/></g>
    </Entry>
  </ul>
}

view Entry(name: Str, does: Str, children: view()) {
  <li>
    <svg viewBox="-32 -26 64 52" aria-hidden="true">children()</svg>
    <span><b>{name}</b>" {does}"</span>
  </li>
}
