// The first screen.
import ./layout { Shell }

view HomeScreen() at "/" in Shell { <main class="flow"><h1>"Science Fair"</h1></main> }
