// The first screen.
import ./layout { Shell }

view HomeScreen() at "/" in Shell {
  <main class="flow">
    <h1>"How far behind the times are you?"</h1>
    <a class="button primary" href="/host">"Host a game"</a>
  </main>
}
