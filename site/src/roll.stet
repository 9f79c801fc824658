// The latest notes, as beads that rise from their keys.
must not panic

import ./layout
import ./trail { Bead, Trail }

// How many pixels above the piano the newest bead is.
const clearance = 22

pub view Roll(trail: Trail) {
  <svg
    class="roll"
    role="img"
    aria-label="The shape of the last {trail.beads.size.with_noun("note", "notes")}"
  >
    <svg y="100%">
      <g class="scroll" style.translate="0 {-trail.depth() - clearance}px">
        // Older beads are drawn later, so they cover the ends of the links that lead from them.
        for bead in trail.beads { <Row bead={bead}/> }
      </g>
    </svg>
  </svg>
}

view Row(bead: Bead) {
  pick = bead.stroke.pick
  across = layout.center(pick.note)

  <g class="pad-{pick.pad}" transform="translate(0 {bead.depth})">
    if bead.stroke.starts_chord {
      <line class="bar" x2="100%"/>
      <text x="2" y="-5">{pick.chord.symbol}</text>
    }
    for note in bead.stroke.left_notes {
      <circle class="bass" cx="{layout.center(note)}%" r="3.5"/>
    }
    if pick.from is some(from) {
      <line class="link" x1="{layout.center(from)}%" y1={-bead.gap} x2="{across}%"/>
    }
    <circle class="ripple" cx="{across}%" r="6"/>
    <circle class="bead" class.passing={not pick.chord.has(pick.note)} cx="{across}%" r="5"/>
  </g>
}
