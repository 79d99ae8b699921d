// What accepting a waiting piece would do for its student.
import ../../src/marking_order { Effect }

pub view EffectBadge(effect: Effect) {
  match effect {
    :completes(letter) => <span class="badge success">"Completes {letter.label}"</span>
    :helps_complete(letter) => <span class="badge primary">"Helps complete {letter.label}"</span>
    :completes_nothing => {}
  }
}
