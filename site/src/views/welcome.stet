// What a newcomer is told: that the first town is an example, and how to set up her own.
import icons { Icon }
import ../desk
import ../screens { Screen }
import ./file_menu
import ./parts { Panel }

pub view ExampleNote() {
  <p class="example-note">
    "This is an invented town to try things on. "
    <button class="link" on.click={file_menu.start_afresh()}>"Start your own council"</button>
  </p>
}

pub view FirstSteps() {
  <Panel
    class="first-steps"
    title="Before you place names"
    note="Everything that you enter stays in this browser."
  >
    <ul class="list">
      <Step
        screen={:parties}
        is_done={not desk.council.parties.is_empty()}
        text="Enter each party's strength."
      />
      <Step
        screen={:committees}
        is_done={not desk.council.committees.is_empty()}
        text="List the committees, with their sizes and meetings."
      />
      <Step
        screen={:members}
        is_done={not desk.council.members.is_empty()}
        text="Name the members, and note what they asked for."
      />
    </ul>
  </Panel>
}

view Step(screen: Screen, is_done: Bool, text: Str) {
  <li>
    if is_done {
      <Icon name={icons.circle_check} class="success"/>
    } else {
      <Icon name={icons.circle_dashed}/>
    }
    <div>{text}</div>
    <button on.click={screens.show(screen)}>"Go to {screen.title}"</button>
  </li>
}
