# Metronomes on Rolling Planks

A conversion game for the terminal. SPEC.md describes it.
