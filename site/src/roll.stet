// The line that's been played, as beads that rise from their keys.
import ./layout
import ./trail { Bead }

pub view Roll(beads: [Bead]) {
  <svg
    class="roll"
    role="img"
    aria-label="The shape of the last {beads.size.with_noun("note", "notes")}"
  >
    <svg y="100%">
      // Older beads are drawn later, so they cover the ends of the links that lead from them.
      for bead in beads { <Row bead={bead}/> }
    </svg>
  </svg>
}

view Row(bead: Bead) {
  pick = bead.stroke.pick
  across = layout.center(pick.note)

  <g class="pad-{pick.pad}" style.--height="{bead.height}px">
    if bead.stroke.starts_chord {
      <line class="bar" x2="100%"/>
      <text x="2" y="-5">{pick.chord.symbol()}</text>
    }
    for note in bead.stroke.left_notes {
      <circle class="bass" cx="{layout.center(note)}%" r="3.5"/>
    }
    if pick.from is some(from) {
      <line class="link" x1="{layout.center(from)}%" y1={-bead.gap} x2="{across}%"/>
    }
    <circle class="ripple" cx="{across}%" r="6"/>
    <circle class="bead" class.passing={not pick.chord.has(pick.note)} cx="{across}%" r="5"/>
  </g>
}
