// A student's grade, their target and what's missing from it, for them and for their instructor.
import ../../share/grades { Bundle }
import ../../share/standing { Standing }
import ./bundle_card { Seal }

pub view StandingSummary(standing: Standing) {
  live target = standing.target_bundle()

  <dl class="standing">
    <div>
      <dt>"Earned"</dt>
      <dd><Seal letter={standing.earned()} is_earned={standing.earned() is not none}/></dd>
    </div>
    <div><dt>"Target"</dt><dd><Seal letter={@target?.letter}/></dd></div>
    <div class="needed">
      <dt>"Still needed"</dt>
      if @target is some(target) {
        <StillNeeded standing={standing} target={target}/>
      } else {
        <dd class="headline">"No target chosen yet"</dd>
      }
    </div>
  </dl>
}

view StillNeeded(standing: Standing, target: Bundle) {
  accepted = standing.kinds(:accepted)
  missing = target.missing(accepted)

  if missing.is_empty() {
    <dd class="headline">"Nothing. The target is met."</dd>
    return
  }

  <dd class="headline">{standing.scheme.describe(missing)}</dd>

  at_best = target.missing(accepted + standing.kinds(:waiting))

  if at_best != missing {
    <dd>
      "If the work awaiting marking is accepted, that leaves {standing.scheme.describe(at_best)}."
    </dd>
  }
}
