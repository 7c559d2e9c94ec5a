# The Very Tall Dog Walker

A game for the terminal. Stride over street obstacles on telescopic legs, and undo the braid that your five dogs keep making of their leashes.
