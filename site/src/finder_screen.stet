// The first screen, where someone picks the thing that they're hunting for.
import ./layout { Shell }

view Finder() at "/" in Shell { <h1>"What are you looking for?"</h1> }
