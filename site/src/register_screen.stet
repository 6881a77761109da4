// The first screen.
import ./layout { Shell }

view RegisterScreen() at "/" in Shell { <h1>"Register"</h1> }
