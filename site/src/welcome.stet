// What a visitor sees.
import icons { Icon }
import ./jigsaw { Pieces }
import ./sign_in { SignInForm }

pub view Welcome() {
  <main class="welcome">
    <div class="stack pitch">
      <p class="row name"><Icon name={icons.puzzle}/>"Trade a Topic"</p>
      <h1>"Someone in your class knows just what you don't."</h1>
      <p class="muted lead">
        "Mark what you can explain and what you need. We'll find the classmates whose topics fit yours, and lay out your turns: one taught for one learned."
      </p>
      <div class="card">
        <Pieces
          partner="Maya"
          gives={["Bayes' rule", "Sampling bias"]}
          gets={["P-values", "Regression"]}
          trades={2}
        />
      </div>
    </div>
    <SignInForm/>
  </main>
}
