# Two Marbles, One Tilt

Finds the tilts that roll every marble of a wooden maze to its goal.
