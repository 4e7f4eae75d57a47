// Starting afresh, and moving a council in and out of files.
import browser
import icons { Icon }
import json
import uploads
import widgets/dialog
import widgets/menus { Menu, MenuItem }
import widgets/toasts
import ../desk
import ../example
import ../rules/council { Council }
import ../rules/repeats
import ../screens
import ../spreadsheet
import ./parts { DialogTitle }

pub view FileMenu() {
  var is_opening = false

  fn open(files: [File]) {
    open_file(files.first() else return)
    @is_opening = false
  }

  <Menu aria-label="File">
    view label() {
      <Icon name={icons.folder_open}/><span class="wide-only">"File"</span>
    }
    <MenuItem on.click={start_afresh()}>"Start a new council"</MenuItem>
    <MenuItem on.click={Files.download(File([json.encode(desk.council)], "council.json"))}>
      "Save a copy"
    </MenuItem>
    <MenuItem on.click={@is_opening = true}>"Open a saved copy…"</MenuItem>
    <MenuItem on.click={Files.download(File([spreadsheet.of(desk.council)], "appointments.csv"))}>
      "Export for a spreadsheet"
    </MenuItem>
    <MenuItem on.click={load_example()}>"Load the example town"</MenuItem>
  </Menu>
  if @is_opening {
    <dialog.Dialog aria-label="Open a saved copy" on.close={@is_opening = false}>
      <DialogTitle text="Open a saved copy" on.close={@is_opening = false}/>
      <uploads.DropZone class="empty" on.files={open(value)}>
        <p>"Drop a file here that was made by “Save a copy”."</p>
        <uploads.FileButton accept=".json" multiple={false} on.files={open(value)}>
          "Choose a file"
        </uploads.FileButton>
      </uploads.DropZone>
    </dialog.Dialog>
  }
}

pub action start_afresh() {
  skip if running

  if await replace_with(Council()) { screens.show(:parties) }
}

action load_example() {
  skip if running

  if await replace_with(example.town()) { screens.show(:seats) }
}

action open_file(file: File) {
  skip if running

  text = await Files.read_text(file)
  opened = json.try_decode<Council>(text else "")
    else return toasts.show("That isn't a council that was saved from this page.", kind: :error)
  if await replace_with(repeats.dropped(opened)) { screens.show(:seats) }
}

// Asks first, unless none of the clerk's own work would go.
fn replace_with(next: Council) -> Bool {
  has_work = desk.council != example.town() and desk.council != Council()
  detail =
    "Undo can bring it back until this page is closed or reloaded. To keep it, save a copy first."
  if has_work
      and not await dialog.confirm(
        "Replace the council that's here?",
        detail: detail,
        accept: "Replace",
        is_destructive: true,
      ) {
    return false
  }

  desk.change(council => council = copy next)
}
