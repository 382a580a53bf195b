// Presses that land on something that they weren't aimed at.
