// The threads from the pads to the piano. The bright one leads to the last note and carries the
// reasons for it, and the faint ones lead to what each pad would play next.
must not panic

import ./gestures { Pad }
import ./layout
import ./notes { Note }
import ./picker { Pick }
import ./reasons
import ./why { FactorIcon }

// How far up the bright thread each reason hangs, and where it frays toward the runners-up.
const tag_heights = [0.14, 0.33, 0.52, 0.71]
const fray_height = 0.52

// This matches the query in app.css under which the pads fill the width.
const narrow_query = "(max-width: 60rem)"

var is_narrow = false

task watch_width {
  loop {
    @is_narrow = Window.matches_media(narrow_query)
    await Window.wait_for(["resize"])
  }
}

fn start_of(pad: Pad) -> F64 {
  layout.pad_center(pad, if @is_narrow { 100.0 } else { 52.0 })
}

fn position_at(pick: Pick, height: F64) -> F64 {
  layout.along_thread(start_of(pick.pad), layout.center(pick.note), height)
}

pub view Threads(previews: [Pick], last: Pick?) {
  // The same things are said in words below the pads.
  <div class="threads" aria-hidden="true">
    <Legend has_played={last is not none}/>
    for next in previews key next.pad {
      <div class="next pad-{next.pad}"><Strand from={start_of(next.pad)} to={next.note}/></div>
    }
    if last is some(pick) { <BrightThread pick={pick}/> }
  </div>
}

view Legend(has_played: Bool) {
  <ul class="legend">
    <li class="faint">"what each key would play next"</li>
    if has_played {
      <li class="bright">"the last note, and why"</li>
      <li class="dotted">"its runners-up"</li>
    }
  </ul>
}

view BrightThread(pick: Pick) {
  <div class="pad-{pick.pad}">
    for note in pick.runners_up {
      <div class="runner-up">
        <Strand from={position_at(pick, fray_height)} height={fray_height} to={note}/>
      </div>
    }
    <div class="played"><Strand from={start_of(pick.pad)} to={pick.note}/></div>
    for i, reason in reasons.explain(pick) {
      <span
        class="tag"
        style.--across="{position_at(pick, tag_heights[i])}%"
        style.--letters={reason.tag.char_count()}
        style.bottom="{100.0 * tag_heights[i]}%"
      >
        <FactorIcon factor={reason.factor}/>{reason.tag}
      </span>
    }
  </div>
}

view Strand(from: F64, to: Note, height: F64 = 0.0) {
  <svg viewBox="0 0 100 {layout.thread_length}" preserveAspectRatio="none">
    <path d={layout.thread_path(from, layout.center(to), height)}/>
  </svg>

  // A black key is set back, so its thread runs on between two white ones.
  <i class="knot" class.set-back={notes.is_black(to)} style.left="{layout.center(to)}%"></i>
}
