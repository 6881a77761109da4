// Discarding a bottle, or restoring it.
import icons { Icon }
import widgets/dialog
import ../../share/codes
import ../../src/bottles
import ../../src/register { Act }

table verb_for(act: Act) -> Str {
  :discarded => "Discard"
  :restored  => "Restore"
}

pub view DisposalButton(number: Int, is_discarded: Bool) {
  // An open dialog keeps its act, so that it can't undo what someone else has done meanwhile.
  var asked: Act? = none

  if is_discarded {
    <button on.click={@asked = :restored}><Icon name={icons.archive_restore}/>"Restore"</button>
  } else {
    <button on.click={@asked = :discarded}><Icon name={icons.trash}/>"Discard"</button>
  }
  if @asked is some(act) {
    title = "{verb_for(act)} {codes.bottle(number)}"
    <dialog.Dialog aria-label="Give a reason" on.close={@asked = none}>
      <form
        on.submit={
          await Server.bottles.dispose(number, act, form)
          if @asked == act { @asked = none }
        }
      >
        <h2>"{title}?"</h2>
        <p>"This goes in its history, and changes nothing that was diluted from it."</p>
        <label>"Reason" <textarea name="reason" rows="2" required></textarea></label>
        <footer>
          <button class="primary">{title}</button>
          <button type="button" class="ghost" on.click={@asked = none}>"Cancel"</button>
        </footer>
      </form>
    </dialog.Dialog>
  }
}
