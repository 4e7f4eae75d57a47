// The field for the committees that a member asks for, in order.
import icons { Icon }
import extra/sortable { Sortable }
import ../desk
import ../rules/council { CommitteeId }
import ../words
import ./choice { Choice }
import ./double_clicks
import ./parts { IconButton }

pub view WishesField(edit wishes: List<Choice<CommitteeId>>) {
  task notice_losses {
    restart on desk.council

    @wishes = @wishes.map(it => it.as_of(desk.council))
  }

  <fieldset class="wishes">
    <legend>"Preferences"</legend>
    if not @wishes.is_empty() {
      <Sortable
        items={@wishes}
        id={it => it.number()}
        name={it => it.label(desk.council)}
        label="Preferences"
        on.move={value.apply(edit @wishes, it => it.number())}
      >
        view row(wish) {
          <div class="wish">
            <span>{wish.label(desk.council)}</span>
            <small class="muted">{words.choice(@wishes.find(wish) else 0)}</small>
            <IconButton
              icon={icons.x}
              class="small"
              label="Withdraw {wish.label(desk.council)}"
              on.click={if not double_clicks.is_second(event) { @wishes.retain(it => it != wish) }}
            />
          </div>
        }
      </Sortable>
    }
    <div class="offers" tabindex="-1">
      for id, committee in desk.council.committees if not @wishes.any(it => it.is_of(id)) key id {
        <button
          type="button"
          class="small"
          aria-label="Ask for {committee.name}"
          on.click={choice.add(edit @wishes, id, desk.council)}
        >
          <Icon name={icons.plus}/>{committee.name}
        </button>
      }
      if desk.council.committees.is_empty() {
        <small class="muted">"There are no committees to ask for yet."</small>
      }
    </div>
  </fieldset>
}
