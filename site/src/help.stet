// The rules and the controls.
import icons { Icon }
import widgets/dialog { Dialog }
import widgets/shortcuts
import ./keys

pub view Help(on.close) {
  <Dialog class="help" aria-label="Rules and controls" on.close={on.close()}>
    <header>
      <h2>"How to play"</h2>
      <button class="ghost icon" aria-label="Close" on.click={on.close()}>
        <Icon name={icons.x}/>
      </button>
    </header>
    <ul>
      <li>"Pop walls to merge the cells into bubbles, with " <b>"one number in each"</b> "."</li>
      <li>
        "That number is "
        <b>"how many other bubbles share a wall with it"</b>
        ", however large it grows."
      </li>
      <li>
        "Two bubbles are neighbors once, however many walls they share. Meeting at a point never counts."
      </li>
      <li>
        "A bubble turns red only when it’s certain to have too many neighbors. One that isn’t red may still be wrong."
      </li>
    </ul>
    <h3>"Mouse or finger"</h3>
    <ul>
      <li><b>"Drag"</b> " from a bubble to grow it, even into another bubble’s blank cells."</li>
      <li>
        <b>"Tap a wall"</b>
        " to pop it or put it back, and "
        <b>"tap a blank cell"</b>
        " to let it go."
      </li>
      <li>
        <b>"Keep"</b>
        " marks a wall as real. You can drag Keep along walls, or across their middles."
        " The right button, or Shift, gives whichever tool isn’t chosen."
      </li>
    </ul>
    <h3>"Fresh foams"</h3>
    <ul>
      <li>
        "Under "
        <b>"Foams"</b>
        ", the Fresh shelf makes as many fresh foams as you like, in four sizes."
        " Each has one answer, and needs no guess."
      </li>
      <li>
        "Tick "
        <b>"Single digits only"</b>
        " there for fresh foams with no number above 9, whose dots are easier to count on a phone."
      </li>
      <li>
        <b>"Copy link"</b> " gives the open foam’s address to send to a friend, without your marks."
      </li>
    </ul>
    <h3>"Keyboard"</h3>
    <shortcuts.Sheet commands={keys.commands}/>
  </Dialog>
}
