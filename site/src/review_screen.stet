// The first screen.
import ./layout { Shell }

view ReviewScreen() at "/" in Shell {
  <h1>"Start the log"</h1>
  <p><a href="/assumptions">"Record what you assume"</a></p>
}
