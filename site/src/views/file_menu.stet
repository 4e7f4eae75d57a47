// Starting afresh, and moving a council in and out of files.
import browser
import icons { Icon }
import json
import uploads
import widgets/dialog
import widgets/menus { Menu, MenuItem }
import widgets/toasts
import ../desk
import ../example
import ../rules/council { Council }
import ../rules/repeats
import ../screens { Screen }
import ../spreadsheet
import ./parts { DialogTitle }

// A council that's to take this one's place, and the screen that it opens on.
data Replacement { council: Council, screen: Screen }

var asked_about: Replacement? = none

pub view FileMenu() {
  var is_opening = false

  fn open(files: [File]) {
    open_file(files.first() else return)
    @is_opening = false
  }

  <Menu aria-label="File">
    view label() {
      <Icon name={icons.folder_open}/><span class="wide-only">"File"</span>
    }
    <MenuItem on.click={start_afresh()}>"Start a new council"</MenuItem>
    <MenuItem on.click={save_copy()}>"Save a copy"</MenuItem>
    <MenuItem on.click={@is_opening = true}>"Open a saved copy…"</MenuItem>
    <MenuItem on.click={Files.download(File([spreadsheet.of(desk.council)], "appointments.csv"))}>
      "Export for a spreadsheet"
    </MenuItem>
    <MenuItem on.click={offer(Replacement { council: example.town(), screen: :seats })}>
      "Load the example town"
    </MenuItem>
  </Menu>
  if @is_opening {
    <dialog.Dialog aria-label="Open a saved copy" on.close={@is_opening = false}>
      <DialogTitle text="Open a saved copy" on.close={@is_opening = false}/>
      <uploads.DropZone class="empty" on.files={open(value)}>
        <p>"Drop a file here that was made by “Save a copy”."</p>
        <uploads.FileButton accept=".json" multiple={false} on.files={open(value)}>
          "Choose a file"
        </uploads.FileButton>
      </uploads.DropZone>
    </dialog.Dialog>
  }
  if @asked_about is some(replacement) { <Question replacement={replacement}/> }
}

// dialog.confirm has no room for a third button.
view Question(replacement: Replacement) {
  <dialog.AlertDialog
    class="confirm"
    aria-labelledby="replace-title"
    aria-describedby="replace-detail"
    on.close={@asked_about = none}
  >
    <h2 id="replace-title">"Replace the council that's here?"</h2>
    <p id="replace-detail">
      "Undo can bring it back until this page is closed or reloaded, another tab changes the council, "
      "or you make {desk.most_undo_steps} more changes. To keep it, save a copy first."
    </p>
    <div class="confirm-buttons">
      <button autofocus on.click={@asked_about = none}>"Cancel"</button>
      <button on.click={save_copy()}>"Save a copy"</button>
      <button class="danger" on.click={replace_with(replacement)}>"Replace"</button>
    </div>
  </dialog.AlertDialog>
}

fn save_copy() {
  Files.download(File([json.encode(desk.council)], "council.json"))
}

pub fn start_afresh() { offer(Replacement { council: Council(), screen: :parties }) }

action open_file(file: File) {
  skip if running

  text = await Files.read_text(file)
  opened = json.try_decode<Council>(text else "")
    else return toasts.show("That isn't a council that was saved from this page.", kind: :error)
  offer(Replacement { council: repeats.dropped(opened), screen: :seats })
}

// Asks first, unless none of the clerk's own work would go.
fn offer(replacement: Replacement) {
  has_work = desk.council != example.town() and desk.council != Council()
  if has_work { @asked_about = replacement } else { replace_with(replacement) }
}

fn replace_with(replacement: Replacement) {
  desk.change(council => council = copy replacement.council)
  screens.show(replacement.screen)
  @asked_about = none
}
