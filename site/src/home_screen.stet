import ./layout { Shell }

view Home() at "/" in Shell { <h1>"Before the Book Comes Out"</h1> }
