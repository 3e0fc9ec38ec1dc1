// What a visitor sees: how the quiz works, and the form for signing in.
import ./layout { Brand }
import ./sign_in { SignInForm }

pub view Welcome() {
  <main class="welcome">
    <div class="pitch">
      <Brand/>
      <h1>"Is your team smarter than its smartest member?"</h1>
      <ol>
        <li class="alone">
          <strong>"Alone."</strong> " Answer every question by yourself, with no results yet."
        </li>
        <li class="together">
          <strong>"Together."</strong>
          " Argue it out on one shared sheet, until your team finds each answer."
        </li>
        <li>
          <strong>"Compare."</strong>
          " Your teacher sees whether the team's first tries beat its best member."
        </li>
      </ol>
    </div>
    <SignInForm/>
  </main>
}
