// The first screen lists the trials that someone may see.
import icons { Icon }
import ../../src/trials
import ./layout { Shell }

view HomeScreen() at "/" in Shell {
  live listed = await Server.trials.list()

  <main class="flow">
    <h1>"Trials"</h1>
    if @listed.is_empty() {
      <div class="empty">
        <Icon name={icons.luggage}/>
        <h2>"You aren't on a crew yet"</h2>
        <p>"Ask your supervisor to add you. Your crew's trial will then appear here."</p>
      </div>
    }
    <ul class="list">
      for trial in @listed { <li>{trial.terms.title}</li> }
    </ul>
  </main>
}
