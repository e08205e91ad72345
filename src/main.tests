// `stet eval src/main.stet` runs each line inside this file's `play`, and has what it imports.
import ./helpers { joined }

fn play(scene: fn()) { helpers.play(scene) }
