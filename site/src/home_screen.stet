// The first screen has the classes that someone teaches.
import ../../src/account
import ../../src/classes { TaughtClass }
import ./layout { Shell }

view Home() at "/" in Shell {
  live me = await Server.account.me()
  live taught = await Server.classes.taught()

  <title>"Your classes"</title>
  <header>
    <h1>"Your classes"</h1>
    if @me.is_admin { <a class="button" href="/people">"Add teachers"</a> }
  </header>
  if @me.may_teach {
    <ul class="tiles">
      for taught_class in @taught { <TaughtCard taught={taught_class}/> }
      <li><NewClassForm/></li>
    </ul>
  }
}

view TaughtCard(taught: TaughtClass) {
  <li class="card class-card"><h2>{taught.name}</h2></li>
}

view NewClassForm() {
  <form
    class="card new-tile"
    on.submit={
      _ = await Server.classes.create(form)
      form.reset()
    }
  >
    <layout.Field label="Name of a new class" name="name" placeholder="Biology 101" required/>
    <button class="primary">"Create class"</button>
  </form>
}
