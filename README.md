# Three Pegs and a Clamp

Finds ways to hold a flat part on a pegboard with three pegs and one clamp, so that it can neither slide nor turn.
