// The screen where names are placed.
import icons { Icon }
import ../desk
import ./attention { Attention }
import ./committee_card { CommitteeCard }
import ./hand
import ./picker { Picker }
import ./roster { Roster }
import ./seating
import ./suggestions { Suggestions }
import ./summary { Summary }

pub view Board() {
  <Summary/>
  <div class="board" on.touchmove={if hand.is_dragging { event.prevent_default() }}>
    <div class="committees">
      for id, committee in desk.council.committees key id {
        <CommitteeCard id={id} committee={committee}/>
      }
    </div>
    <div class="advice"><FillButtons/><Attention/><Suggestions/></div>
    <Roster/>
  </div>
  <hand.DraggedName/>
  if seating.opening is some(opening) { <Picker opening={opening}/> }
}

view FillButtons() {
  <div class="fill-buttons">
    <button
      class="primary"
      disabled={desk.overall.vacancies == 0}
      on.click={seating.fill_vacancies()}
    >
      <Icon name={icons.scale}/>"Fill vacant seats"
    </button>
    <button
      data-tip="Empties every voting seat that isn't pinned"
      on.click={desk.change(council => council.clear_seats())}
    >
      "Clear seats"
    </button>
  </div>
}
