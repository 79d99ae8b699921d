// What a visitor sees: the idea, and a form to sign in.
import ./bundle_card { BundleCard }
import ./scheme_editor { suggestion }
import ./sign_in { SignInForm }

pub view Welcome() {
  <main>
    <div class="stack">
      <h1>"Choose Your Grade"</h1>
      <p class="muted">
        "Each grade is a published bundle of accepted work. Pick the one that you want, revise until it's accepted, and always know what's left. There are no points."
      </p>
      <div class="examples" aria-hidden="true">
        for bundle in suggestion.bundles[..3] { <BundleCard scheme={suggestion} bundle={bundle}/> }
      </div>
    </div>
    <SignInForm/>
  </main>
}
