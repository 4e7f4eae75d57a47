// The screen where names are placed.
import ../desk
import ./committee_card { CommitteeCard }
import ./picker { Picker }
import ./seating

pub view Board() {
  <div class="committees">
    for id, committee in desk.council.committees key id {
      <CommitteeCard id={id} committee={committee}/>
    }
  </div>
  if seating.opening is some(opening) { <Picker opening={opening}/> }
}
