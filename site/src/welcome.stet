// What a visitor sees in place of any screen that needs an account.
import ../../share/opinions { Opinion }
import ./layout { Wordmark }
import ./opinion_views { OpinionBadge }
import ./sign_in { SignInForm }

pub view Welcome() {
  <div class="welcome">
    <div class="stack">
      <Wordmark/>
      <h1>"Everyone thought the playground was a hit. Did anyone ask?"</h1>
      <p>
        "Your nonspeaking child rates outings and meals with three big buttons. The adults note how they thought it went. The two are kept apart, so you can see what your child really likes, and where you've been reading them wrong."
      </p>
      <div class="row sample">
        for opinion in Opinion.all { <OpinionBadge opinion={opinion}/> }
      </div>
    </div>
    <div class="stack">
      <SignInForm/>
      <a href="/join">"I have a code"</a>
    </div>
  </div>
}
