// How to play.
import widgets/dialog
import widgets/shortcuts
import ./keys

pub view Help(on.close) {
  <dialog.Dialog aria-label="How to play" on.close={on.close()}>
    <h2 tabindex="-1" autofocus style.outline="none">"Keep the camp dry for seven days"</h2>
    <p>
      <strong>"Scrape"</strong>
      " by dragging from the water to where it should go. Running water deepens the groove by itself, and a deep river can steal the streams beside it."
    </p>
    <p>
      <strong>"Pack snow"</strong>
      " across a channel to plug it, or all round a tent. A bank stands 15 cm high, so it won’t hold back a deep lake."
    </p>
    <p>
      <strong>"Undo"</strong>
      " takes back your last line and what it cost, until the clock has run six hours. It doesn’t turn back the water."
    </p>
    <p>
      <strong>"Shafts"</strong>
      " have limits. “Straw 5/7” is swallowing 5 liters a minute, and can take 7. Compare that with the forecast, and mind the heat wave on day 6."
    </p>
    <p>
      <strong>"Look ahead"</strong>
      " to see what will happen if the crew does nothing more. The Camp list says when each tent or instrument will flood."
    </p>
    <p>
      "You can work while the game is paused. On the ice, the arrow keys move the cursor, and Shift makes them draw. Home, Page Up, End and Page Down go diagonally, and Enter works on one square."
    </p>
    <shortcuts.Sheet commands={keys.commands}/>
    <footer><button class="primary" on.click={on.close()}>"Back to the ice"</button></footer>
  </dialog.Dialog>
}
