import ./map/board { Board }
import ./rules/levels

view Page() {
  <main class="light">
    <h1>"Salt and Sponges"</h1>
    <Board land={levels.all[0].land}/>
  </main>
}
