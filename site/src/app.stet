import ./game
import ./stage { Stage }

view Page() {
  <main class="dark">
    <button on.click={game.toggle_running()}>
      if game.is_running { "Pause" } else { "Start" }
    </button>
    <button aria-pressed={game.is_fast} on.click={game.toggle_speed()}>"Fast"</button>
    <Stage/>
  </main>
}
