import icons
import widgets/dialog
import widgets/shortcuts
import widgets/tabs
import widgets/toasts
import widgets/tooltips
import ./desk
import ./example
import ./screens { Screen }
import ./views/allotment_screen { AllotmentScreen }
import ./views/attention { EarlyAttention }
import ./views/balance_screen { BalanceScreen }
import ./views/board { Board }
import ./views/committees_screen { CommitteesScreen }
import ./views/file_menu { FileMenu }
import ./views/members_screen { MembersScreen }
import ./views/parties_screen { PartiesScreen }
import ./views/parts { IconButton }
import ./views/report { Report }
import ./views/rules_screen { RulesScreen }
import ./views/welcome { ExampleNote, FirstSteps }

type Shortcut = undo | redo

const commands = [
  shortcuts.Command { id: Shortcut.undo, label: "Undo", keys: "mod+z" },
  shortcuts.Command { id: Shortcut.redo, label: "Redo", keys: "mod+shift+z" },
]

view Page() {
  var listener = shortcuts.Listener()

  fn run(shortcut: Shortcut) {
    match shortcut {
      :undo => desk.undo()
      :redo => desk.redo()
    }
  }

  <div class="page" on.keydown={if @listener.press(event, commands) is some(id) { run(id) }}>
    <Masthead/>
    if desk.is_unreadable {
      <p class="alert danger">
        "The council that was saved in this browser couldn't be read, so this is the example."
      </p>
    }
    <tabs.Tabs
      id="screens"
      class="screen-tabs"
      aria-label="Screens"
      items={Screen.all}
      selected={screens.current}
      on.select={screens.show(value)}
    >
      view label(screen) { {screen.title} }
    </tabs.Tabs>
    <main>
      <tabs.Panel id="screens">
        match screens.current {
          :parties => <PartiesScreen/>
          :committees => <CommitteesScreen/>
          :members => <MembersScreen/>
          :rules => <RulesScreen/>
          :allotment => <AllotmentScreen/>
          :seats if desk.council.committees.is_empty() or desk.council.members.is_empty() => {
            <FirstSteps/><EarlyAttention/>
          }
          :seats => <Board/>
          :balance => <BalanceScreen/>
          :report => <Report/>
        }
      </tabs.Panel>
    </main>
    <dialog.ConfirmDialog/>
    <toasts.ToastList/>
    <tooltips.Tooltips/>
  </div>
}

view Masthead() {
  <header class="masthead">
    <hgroup>
      <p>"Council Committee Seats"</p>
      <h1>
        if desk.council.name.is_empty() { "Your council" } else { {desk.council.name} }
      </h1>
    </hgroup>
    if desk.council.name == example.name { <ExampleNote/> }
    <IconButton
      icon={icons.undo_2}
      label="Undo"
      disabled={not desk.can_undo}
      on.click={desk.undo()}
    />
    <IconButton
      icon={icons.redo_2}
      label="Redo"
      disabled={not desk.can_redo}
      on.click={desk.redo()}
    />
    <FileMenu/>
  </header>
}
