// Small pieces that several screens draw.
import ../desk
import ../rules/council { PartyId }

// The class that gives an element its party's color.
pub fn color_class(party: PartyId?) -> HtmlName {
  if party is some(id) and desk.council.parties.get(id) is some(found) {
    "party-{found.color.name}"
  } else {
    "party-none"
  }
}

pub view PartyTag(party: PartyId) {
  found = desk.council.parties.get(party) else return

  <span class="party-tag {color_class(party)}" data-tip={found.name}>{found.initials}</span>
}
