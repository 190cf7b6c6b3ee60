// Times whole frames on screens of several sizes.
import backlight { Dimmer, Glow, Limits, Output, Panel }
import random
import ../demo/scene

const rounds = 60

fn main() {
  for panel in [
    Panel { width: 1920, height: 1080, columns: 32, rows: 18 },
    Panel { width: 3840, height: 2160, columns: 48, rows: 27 },
    Panel { width: 7680, height: 4320, columns: 128, rows: 72 },
  ] {
    scenes = [0.3, 0.6].map(moment => scene.draw(panel.width, panel.height, moment))
    steady = Limits { budget: 100 * panel.columns * panel.rows, fade: 8 }
    time("scene", panel, scenes, [steady])
    time("scene, idling", panel, scenes, [Limits { ..steady, idle_level: 8 }])

    var rng = random.new(1)
    noise = List.filled_by(2, _ => {
      List.filled_by(panel.width * panel.height, _ => u32(rng.below(1 << 24)))
    })

    time("noise", panel, noise, [steady])

    // A ceiling that has to jump in every frame takes the longest search.
    time("scene, rolled", panel, scenes, [rolling(panel, 10)])
    time("noise, rolled", panel, noise, [rolling(panel, 60)])
    time("noise, jumping", panel, noise, [90, 20, 70, 30, 110].map(share => rolling(panel, share)))

    // A slow recovery also tries 255, and an idle level also draws the idling lamps' light.
    slow = Limits { ..rolling(panel, 60), recovery: 4 }
    time("noise, recovering", panel, noise, [slow])
    time("noise, recovering, idling", panel, noise, [Limits { ..slow, idle_level: 8 }])
    time("scene, rolled to the idle level", panel, scenes, [
      Limits { ..rolling(panel, 30), idle_level: 30 },
    ])
  }

  // The wider a glow is, the more lamps each sample has to add up.
  dense = Panel { width: 3840, height: 2160, columns: 128, rows: 72 }
  frames = [0.3, 0.6].map(moment => scene.draw(dense.width, dense.height, moment))
  for spread in [0.6, 3.0] {
    time(
      "scene, spread {spread}",
      dense,
      frames,
      [Limits { budget: 100 * 128 * 72, fade: 8 }],
      spread,
    )
  }
}

fn rolling(panel: Panel, budget_per_lamp: Int) -> Limits {
  Limits { budget: budget_per_lamp * panel.columns * panel.rows, fade: 8, lowest_ceiling: 85 }
}

// Prints the median time of a frame.
fn time(name: Str, panel: Panel, frames: [List<u32>], limits: [Limits], spread: F64 = 1.0) {
  var dimmer = Dimmer.new(panel, Glow.bell(spread, 2.0))
  var output = Output {}, times = List<Duration>()
  for round in 0..rounds {
    start = Clock.monotonic()
    dimmer.show_into(frames[round % frames.size], limits[round % limits.size], edit output)
    times.push(Clock.monotonic() - start)
  }

  times.sort()
  milliseconds = (1000.0 * times[rounds / 2].float_seconds()).to_fixed(2)
  size = "{panel.width}x{panel.height}, {panel.columns * panel.rows} lamps"
  Console.print(
    "{size}, {name}: {milliseconds} ms, ceiling {output.ceiling}, {output.too_dim} too dim"
  )
}
