// A student's first screen: the grade that they've earned, and what their target still takes.
import ../../src/budgets
import ../../src/progress
import ./bundle_card { BundleProgress }
import ./course_layout { CourseLayout }
import ./standing_summary { StandingSummary }
import ./target_plan { TargetPlan }
import ./token_summary { TokenSummary }

view ProgressScreen(course_id: Text) at "/courses/{course_id}/progress" in CourseLayout {
  live standing = await Server.progress.standing(course_id, none)
  live budget = await Server.budgets.one(course_id, none)

  <title>"Your grade"</title>
  <header><h1>"Your grade"</h1></header>
  if not @standing.scheme.is_published() {
    <p class="empty">"You're in. Your instructor hasn't published the grades yet."</p>
    return
  }

  <StandingSummary standing={@standing}/>
  if @budget is some(budget) { <TokenSummary budget={budget} standing={@standing}/> }
  if @standing.target_bundle() is some(target) {
    <TargetPlan course_id={course_id} standing={@standing} budget={@budget} target={target}/>
  }
  <section>
    <hgroup>
      <h2>"Choose your grade"</h2>
      <p>
        "You earn the highest bundle that you complete, whichever you aim for. Extra work of one kind never replaces another."
      </p>
    </hgroup>
    <div class="bundles">
      for bundle in @standing.scheme.bundles {
        <BundleProgress standing={@standing} bundle={bundle}>
          if @standing.target != bundle.letter {
            <button on.click={await Server.progress.choose_target(course_id, bundle.letter)}>
              "Aim for {bundle.letter.label}"
            </button>
          }
        </BundleProgress>
      }
    </div>
  </section>
}
