// What a visitor sees in place of any screen that needs an account.
import icons { Icon }
import ./sign_in { SignInForm }

pub view Welcome() {
  <main class="welcome">
    <div class="stack">
      <span class="seal"><Icon name={icons.feather}/></span>
      <h1>"Before the Book Comes Out"</h1>
      <p class="prose">
        "Korean poems in new translations, for magazines to print while the collection is on its way."
      </p>
      <ol>
        <li>"Choose a poem, and see which months are free."</li>
        <li>"Offer a fee, a month and the exclusivity that you need."</li>
        <li>"The translator accepts, or suggests a month that works."</li>
      </ol>
      <p class="muted">"Other editors never see your name or your fee."</p>
    </div>
    <SignInForm/>
  </main>
}
