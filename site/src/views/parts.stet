// Small pieces that several screens draw.
import icons { Icon }
import ../desk
import ../rules/balance { Standing, Verdict }
import ../rules/council { MemberId, PartyId }

// The class that gives an element its party's color.
pub fn color_class(party: PartyId?) -> HtmlName {
  if party is some(id) and desk.council.parties.get(id) is some(found) {
    "party-{found.color.name}"
  } else {
    "party-none"
  }
}

// What a party's column is called, in a table that has one for each.
pub fn party_field(party: PartyId) -> Text { "party-{Int(party)}" }

pub fn is_party_field(field: Str) -> Bool { field.starts_with("party-") }

pub view PartyTag(party: PartyId) {
  found = desk.council.parties.get(party) else return

  <span class="party-tag {color_class(party)}" data-tip={found.name}>{found.initials}</span>
}

pub view MemberName(member: MemberId) {
  <span class="tagged">
    if desk.council.party_of(member) is some(party) { <PartyTag party={party}/> }
    <span class="name">{desk.council.member_name(member)}</span>
  </span>
}

pub view IconButton(icon: icons.Drawing, label: Str, ...button) {
  <button type="button" class="ghost icon" aria-label={label} data-tip={label} ...>
    <Icon name={icon}/>
  </button>
}

pub view DialogTitle(text: Str, on.close) {
  <header class="dialog-title">
    <h2>{text}</h2>
    <IconButton icon={icons.x} label="Close" on.click={on.close()}/>
  </header>
}

// The seats that a party holds against its fair range, as in "3 of 2–3".
pub view Held(standing: Standing, verdict: Verdict) {
  <span class="held {verdict.name}">
    <b>"{standing.held}"</b>
    " of {standing.range().text()}"
    if verdict is :over | :short { <b>" {verdict.name}"</b> }
  </span>
}

// The seats that a party holds against its allotted number, as in "2 of 3".
pub view Allotted(held: Int, allotted: Int) {
  <span class="held" class.over={held > allotted} data-tip="Seats held, and the number allotted">
    <b>"{held}"</b>
    " of {allotted}"
    if held > allotted { <b>" over"</b> }
  </span>
}

// Sets a fraction's text, such as "+2 3/5", with its numerator raised and its denominator lowered.
pub view Exact(text: Str) {
  (before, below) = text.cut('/')

  <span class="exact">
    if below is some(denominator) {
      digits = before.bytes.reversed().find_where(byte => not byte.is_digit()) else before.size
      split = before.size - digits
      {before[..split]}<sup>{before[split..]}</sup>"/"<sub>{denominator}</sub>
    } else {
      {text}
    }
  </span>
}

pub view Panel(title: Str, note: Str, buttons: view(), children: view(), ...section) {
  <section class="panel roomy" ...>
    <header>
      <hgroup><h2>{title}</h2><p>{note}</p></hgroup>
      buttons()
    </header>
    children()
  </section>
}
