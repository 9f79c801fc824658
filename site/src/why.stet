// The four things that were weighed for the last note, in full sentences.
import icons { Icon }
import ./picker { Pick }
import ./reasons { Factor }

table introduction(factor: Factor) -> Str {
  :direction => "A higher key gives a higher note, and a lower key a lower one."
  :leap      => "A small move gives a small step, and a big jump gives a wide leap."
  :room      => "Moves shrink as you near an end, so that the piano lasts."
  :chord     => "Notes lean toward the chord's dots. A leap of 3 keys or more lands on one."
}

pub view Why(last: Pick?) {
  <dl class="why pad-{last?.pad else 5}" aria-label="Why that note">
    if last is some(pick) {
      for reason in reasons.explain(pick) {
        <Card factor={reason.factor} sentence={reason.sentence}/>
      }
    } else {
      for factor in Factor.all { <Card factor={factor} sentence={introduction(factor)}/> }
    }
  </dl>
}

view Card(factor: Factor, sentence: Str) {
  <div>
    <dt><FactorIcon factor={factor}/>{factor.title}</dt>
    <dd>{sentence}</dd>
  </div>
}

pub view FactorIcon(factor: Factor) {
  match factor {
    :direction => <Icon name={icons.arrow_up_down}/>
    :leap => <Icon name={icons.redo}/>
    :room => <Icon name={icons.ruler}/>
    :chord => <Icon name={icons.music}/>
  }
}
