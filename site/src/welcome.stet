// What a visitor sees.
import ./sign_in { SignInForm }

pub view Welcome() {
  <main class="flow narrow">
    <h1>"Trade a Topic"</h1>
    <SignInForm/>
  </main>
}
