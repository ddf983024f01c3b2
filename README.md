# Cats in the Pantry

A stealth game for two absent opponents, served over HTTP. One lays out looping cat patrols, and the
other plots a mouse's route through them.
