// What a visitor sees: what the app is for, and the form to sign in.
import icons { Icon }
import ./sign_in { SignInForm }

pub view Welcome() {
  <main class="welcome">
    <section class="pitch dark">
      <span class="sign"><Icon name={icons.luggage}/></span>
      <h1>"Try both rosters first"</h1>
      <ol>
        <li>
          <b>"Work both patterns."</b>"Every trial day that you work counts toward your ballot."
        </li>
        <li><b>"Note how they felt."</b>"Your notes are yours. Supervisors can't read them."</li>
        <li><b>"Then vote."</b>"Those who have tried both decide. A tie keeps the old one."</li>
      </ol>
    </section>
    <section><SignInForm/></section>
  </main>
}
