// What a visitor sees in place of any screen that needs an account.
import ./layout { app_name }
import ./methods_screen { WorkedExample }
import ./sign_in { SignInForm }

pub view Welcome() {
  <main class="flow">
    <div class="welcome">
      <div class="stack">
        <h1>{app_name}</h1>
        <p>
          "Some weeks the mill won't have enough bins. See what each way of sharing them would give your farm, and vote before the harvest starts."
        </p>
        <div class="rake" aria-hidden="true"></div>
      </div>
      <SignInForm/>
    </div>
    <section class="stack">
      <h2>"Three ways to share a shortage"</h2>
      <WorkedExample/>
    </section>
  </main>
}
