// The dialog that explains the game.
import widgets/dialog
import widgets/shortcuts
import ./commands
import ./making_way
import ./ornament { Ornament }
import ./outlook { Feeling }
import ./picture/house { Choice }
import ./puzzle { silver_margin }

pub view Help(on.close) {
  <dialog.Dialog class="help" aria-label="How to play" on.close={on.close()}>
    <header>
      <h2>"How to play"</h2>
      <button on.click={on.close()}>"Close"</button>
    </header>
    <ol>
      <li>
        <strong>"Neighbors look over their fences. "</strong>
        "Anyone who sees an ornament that they rank above their own turns green, and points at the best one in view. A hedge blocks the view both ways."
      </li>
      <li>
        <strong>"You make one move. "</strong>
        "Swap any two ornaments, or move a hedge: pick one place and then the other, or drag. To raise a spare hedge, pick a bare fence."
      </li>
      <li>
        <strong>"Rings trade by themselves. "</strong>
        "If the pointing goes round in a closed ring, everyone on it gets what they pointed at. Then they all look again."
      </li>
      <li>
        <strong>"You can step through the scenes. "</strong>
        "Each move and each round of trades is a scene. Back and Forward go one scene and stay there. Undo and Redo go to the nearest one where no ring is waiting, and Skip to the end of the trades. A new move drops the later scenes. Start over forgets the whole game, and Put it back, in the gossip, then restores it."
      </li>
      <li>
        <strong>"You can strike out a wasted move. "</strong>
        "Strike out, beside a move in the gossip, takes it out of your game. The later moves are made again on the same gardens and fences, and any that can no longer be made go too. Put it back restores the game from before your last strike or Start over."
      </li>
      <li>
        <strong>"You win when nobody is green. "</strong>
        "Par is the fewest moves that can do it, and earns gold. Up to {silver_margin} more earn silver. Hints and Undo are free."
      </li>
      <li>
        <strong>"You can come back later. "</strong>
        "This browser keeps your games on up to {making_way.most_games} streets, each at the scene where you left it. Won games make way before unfinished ones, oldest first."
      </li>
    </ol>
    <h3>"Each house shows its ranking, best first"</h3>
    <ul class="legend">
      <Key ornament={:fountain} feeling={:unseen}>"Better, but out of sight"</Key>
      <Key ornament={:flamingo} feeling={:envied}>"Better, and in view"</Key>
      <Key ornament={:gnome} feeling={:owned}>"In their own garden"</Key>
      <Key ornament={:duck} feeling={:scorned}>"Worse than their own"</Key>
    </ul>
    <div class="wide-only">
      <h3>"Keys"</h3>
      <p>
        "Tab goes from one garden or fence to the next, and Enter picks it. They work on Strike out and Put it back too."
      </p>
      <shortcuts.Sheet commands={commands.all}/>
    </div>
  </dialog.Dialog>
}

view Key(ornament: Ornament, feeling: Feeling, children: view()) {
  <li>
    <svg viewBox="-21 -21 42 42" aria-hidden="true">
      <Choice ornament={ornament} feeling={feeling} size={38.0}/>
    </svg>
    children()
  </li>
}
