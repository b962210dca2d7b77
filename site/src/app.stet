// Salt and Sponges: plan a donkey's delivery round, and watch him walk it.
import ./game
import ./map/board { Board }
import ./panels/controls { Controls }

view Page() {
  <div class="page light">
    <header><h1>"Salt and Sponges"</h1></header>
    <main>
      <hgroup class="story">
        <h2>{game.stage.title}</h2>
        <p>{game.stage.story}</p>
      </hgroup>
      <div class="board"><Board/></div>
      <Controls/>
    </main>
  </div>
}
