// The first screen.
import icons { Icon }
import ./layout { Shell }

view BoardScreen() at "/" in Shell {
  <main class="flow">
    <header>
      <h1>"What people still want"</h1>
      <a class="button primary" href="/new"><Icon name={icons.plus}/>"New request"</a>
    </header>
  </main>
}
