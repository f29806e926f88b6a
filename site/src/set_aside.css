/* It's drawn in a table's cell, whose styles it would otherwise inherit. */
.set-aside { white-space: normal; text-align: start }
