import widgets/dialog
import widgets/shortcuts
import ../state/keys
import ../words { say }

pub view HelpDialog() {
  <dialog.Dialog aria-label={say(:shortcuts)} on.close={keys.show_help(false)}>
    <h2>{say(:shortcuts)}</h2>
    <shortcuts.Sheet commands={keys.commands}/>
    <footer><button on.click={keys.show_help(false)}>{say(:close)}</button></footer>
  </dialog.Dialog>
}
