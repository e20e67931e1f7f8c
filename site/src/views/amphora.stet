import ../rules/habit { Habit }

pub const body = "M-30 8C-20 24-20 36-30 46C-64 54-80 72-78 98C-76 134-40 164-18 178C-18 186-28 190-38 192V200H38V192C28 190 18 186 18 178C40 164 76 134 78 98C80 72 64 54 30 46C20 36 20 24 30 8Z"

// The urn, 200 units tall with its mouth at the origin. Its label is sealed until `habit` is known.
pub view Amphora(habit: Habit?, is_drawing: Bool) {
  <linearGradient id="clay">
    <stop offset="0" stop-color="#a94f2a"/>
    <stop offset="0.3" stop-color="#e38a55"/>
    <stop offset="1" stop-color="#74301a"/>
  </linearGradient>
  <clipPath id="urn-body"><path d={body}/></clipPath>
  <ellipse class="shadow" cy="200" rx="84" ry="8"/>
  <g class="amphora" class.drawing={is_drawing}>
    <path class="handles" d="M-24 22C-70 4-88 36-62 66M24 22C70 4 88 36 62 66"/>
    <path class="clay" d={body}/>
    <Glaze/>
    <rect class="clay" x="-40" width="80" height="11" rx="5"/>
    <Label habit={habit}/>
  </g>
}

view Glaze() {
  <g class="glaze">
    <path d="M-80 30h160v4h-160zM-80 60h160v24h-160zM-80 142h160v3h-160zM-80 176h160v6h-160z"/>
    for x in -80..80 by 16 {
      <path class="meander" d="M{x} 78v-12h12v8h-4v-4h-4v8h12"/>
      <path d="M{x} 177l8-27l8 27z"/>
    }
  </g>
}

view Label(habit: Habit?) {
  <g class="urn-label" transform="translate(0 112)">
    <rect class="paper" x="-52" y="-17" width="104" height="34" rx="4"/>
    if habit is some(known) { <text class="habit">{known.title}</text> }
    <g class="seal" class.broken={habit is not none}>
      <rect x="-52" y="-4" width="104" height="8"/>
      <circle r="21"/>
      <circle class="stamp" r="15"/>
      <text>"?"</text>
    </g>
  </g>
}
