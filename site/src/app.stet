// Salt and Sponges: plan a donkey's delivery round, and watch him walk it.
import browser
import widgets/dialog
import widgets/tabs
import ./box
import ./double_tap
import ./game
import ./map/board { Board }
import ./map/drawing_board { DrawingBoard }
import ./map/tracing
import ./milo
import ./panels/controls { Controls }
import ./panels/diary { Diary }
import ./panels/goals { Celebration, Goals }
import ./panels/help { Help, Scales }
import ./panels/picker { Picker }
import ./panels/tally { SaltTally }
import ./panels/tools { ThrowAway, Tools }
import ./rules/choice { surprise_valley }
import ./sending { CopyLink }
import ./shelf
import ./sound { MuteButton }
import ./valleys
import ./workshop { Draft }

// A removal is final, so nothing on the page may make one without asking.
claim before shelf.remove(_) { dialog.confirm returned true }

// Nor may it go by this tab's copy of the shelf, which can be out of date by the time of the
// answer.
claim before shelf.remove(removed) { shelf.refresh_and_check(id: removed) returned true }

fn tally_title() -> Text {
  if milo.scene is not none { return "The salt so far" }
  if game.has_mark { return "The salt when he sits down" }
  "The salt at the end of the line"
}

// A dialog keeps its taps from the page's handlers, so this listens ahead of them all.
fn listen_for_taps() {
  document.on_pointerup(event => {
    double_tap.hear_release(event.client_x, event.client_y, tracing.is_dragging(event.pointer_id))
    tracing.let_go(event.pointer_id)
  }, capture: true)
}

view Page() {
  <div class="page light" on.mount={listen_for_taps()}>
    <header id="header">
      <h1>"Salt and Sponges"</h1>
      <Picker/>
      <div class="extras"><Help/><MuteButton/></div>
    </header>
    <main>
      <tabs.Panel id="valleys" class="valley" class.making={workshop.is_open}>
        if workshop.is_open and workshop.draft is some(draft) {
          <Making draft={draft}/>
        } else {
          <Playing/>
        }
      </tabs.Panel>
    </main>
    if milo.has_delivered and not box.is_any_open { <Celebration/> }
    <dialog.ConfirmDialog/>
  </div>
}

view Playing() {
  <hgroup class="story">
    <h2>{game.stage.title}</h2>
    <p>
      "{game.stage.story} "
      if valleys.chosen == surprise_valley {
        <button class="link" on.click={valleys.open_next()}>"Shuffle again"</button>
      }
      if valleys.is_unsaved { <strong>"It isn't saved. "</strong> }
      if valleys.design is some(made) { <CopyLink key={made} made={made}/> }
    </p>
  </hgroup>
  <div class="board"><Board/></div>
  <Controls/>
  <div class="goals">
    <Goals won={game.won}/>
    if game.stage.has_salt() {
      <SaltTally salt={game.shown.tally()} title={tally_title()}/>
    } else {
      <Scales/>
    }
  </div>
  <Diary/>
}

view Making(draft: Draft) {
  <hgroup class="story">
    <h2>"The workshop"</h2>
    <p>"Change this copy as you like. Milo checks that it can still be done."</p>
  </hgroup>
  <div class="board"><DrawingBoard wide={draft.puzzle.land()}/></div>
  <Tools draft={draft}/>
  <div class="goals"><ThrowAway draft={draft}/><Scales/></div>
}
