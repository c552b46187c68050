# chains
Converts branching chains in space between coordinates and lengths, bends and twists, so that
changing one twist swings everything beyond it.
