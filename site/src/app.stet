import icons { Icon }
import ./views/board_screen { BoardScreen }

view Page() {
  <div class="shell">
    <header>
      <span class="brand"><Icon name={icons.hand}/>"Sign Entry Board"</span>
    </header>
    <main class="screen"><BoardScreen/></main>
  </div>
}
