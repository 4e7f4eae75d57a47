// The screen where names are placed.
import ../desk
import ./attention { Attention }
import ./committee_card { CommitteeCard }
import ./picker { Picker }
import ./seating
import ./suggestions { Suggestions }
import ./summary { Summary }

pub view Board() {
  <Summary/>
  <div class="board">
    <div class="committees">
      for id, committee in desk.council.committees key id {
        <CommitteeCard id={id} committee={committee}/>
      }
    </div>
    <div class="advice"><Attention/><Suggestions/></div>
  </div>
  if seating.opening is some(opening) { <Picker opening={opening}/> }
}
