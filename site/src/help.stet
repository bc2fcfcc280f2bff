import widgets/dialog
import widgets/shortcuts
import ./commands

pub view Help() {
  <dialog.Dialog class="help" aria-label="How it works" on.close={commands.close_help()}>
    <h2>"How it works"</h2>
    <p>
      "Each piece of the mold is a coat of "
      <b>"rubber"</b>
      " that takes the fossil’s detail, inside a rigid "
      <b>"shell"</b> " that holds its shape. An " <b>"undercut"</b>
      " is an overhang that traps a piece. "
      "Rubber can flex out of a shallow one, but a shell can’t. "
      "A plug of " <b>"wax"</b> " fills an undercut, though the cast won’t show what it hides."
    </p>
    <p>
      "You get a removal order only when every shell slides clear, in a straight line, "
      "of the rubber, the fossil and the shells that are still on."
    </p>
    <p>
      "This is one flat section. A real fossil can catch where this one doesn’t, "
      "so plan each section that worries you. "
      "How far a rubber flexes, and how much to mix, are rules of thumb."
    </p>
    <shortcuts.Sheet commands={commands.shortcut_list}/>
    <button class="primary" on.click={commands.close_help()}>"Back to the mold"</button>
  </dialog.Dialog>
}
