// Makes the inputs for generated tests.
import backlight { Limits, Panel }
import random { Rng }
import /stages/glow { Glow, white }
import /stages/light_map { Grid }

// Favors the two ends of the range.
pub fn any_byte(edit rng: Rng) -> u8 {
  match rng.below(4) {
    0 => 0
    1 => 255
    else => u8(rng.below(256))
  }
}

// Often 0, and otherwise mostly low enough for a short budget to pay for.
pub fn any_idle_level(edit rng: Rng) -> u8 { any_byte(edit rng) >> rng.below(5) }

// A bell, or a lopsided table with holes in it, which may be whole zones, or all but its own
// column or row of them. Its lamps add up to less than four times white.
pub fn any_glow(edit rng: Rng) -> Glow {
  samples_per_zone = 1 + rng.below(4)
  if rng.below(2) == 0 {
    return Glow.bell(0.4 + 0.7 * rng.float(), 0.5 + 2.5 * rng.float(), samples_per_zone)
  }

  reach = rng.below(3)
  zones = (2 * reach + 1).pow(2)
  (side, darkness) = ((2 * reach + 1) * samples_per_zone, rng.below(3))
  (stays_in_column, stays_in_row) = (rng.below(6) == 0, rng.below(6) == 0)
  is_dark = List.filled_by(zones, zone => {
    rng.below(3) < darkness
      or (stays_in_column and zone % (2 * reach + 1) != reach)
      or (stays_in_row and zone / (2 * reach + 1) != reach)
  })

  values = List.filled_by(side * side, at => {
    zone = at / side / samples_per_zone * (2 * reach + 1) + at % side / samples_per_zone
    if is_dark[zone] { return u16(0) }
    u16(Int(any_byte(edit rng)) * (4 * white - 1) / zones / 255)
  })

  Glow.new(samples_per_zone, reach, values)
}

pub fn any_grid(edit rng: Rng) -> Grid {
  Grid.new(1 + rng.below(6), 1 + rng.below(5), any_glow(edit rng))
}

// Noise up to some brightness, with a few brighter specks, and any top byte.
pub fn any_frame(edit rng: Rng, size: Int) -> List<u32> {
  (background, specks) = (Int(any_byte(edit rng)), rng.below(4))
  var frame = List.filled_by(size, _ => any_pixel(edit rng, background))
  for _ in 0..specks { frame[rng.below(size)] = any_pixel(edit rng, 255) }
  frame
}

fn any_pixel(edit rng: Rng, brightest: Int) -> u32 {
  var pixel = rng.below(256)
  for _ in 0..3 {
    pixel = pixel * 256 + Int(any_byte(edit rng)) * brightest / 255
  }

  u32(pixel)
}

pub fn any_panel(edit rng: Rng) -> Panel {
  Panel {
    width: 1 + rng.below(50),
    height: 1 + rng.below(36),
    columns: 1 + rng.below(6),
    rows: 1 + rng.below(5),
    gamma: [1.0, 2.2, 2.6][rng.below(3)],
    contrast: [1.0, 50.0, 1000.0, F64.infinity()][rng.below(4)],
  }
}

// Few enough pixels for a test that tries every ceiling or ring.
pub fn any_small_panel(edit rng: Rng, most_across: Int, most_down: Int) -> Panel {
  Panel {
    ..any_panel(edit rng),
    width: 1 + rng.below(most_across),
    height: 1 + rng.below(most_down),
  }
}

pub fn any_limits(edit rng: Rng, panel: Panel) -> Limits {
  budget = rng.below(300 * panel.columns * panel.rows)
  Limits { budget, fade: any_byte(edit rng), idle_level: any_idle_level(edit rng) }
}

pub fn any_rolling_limits(edit rng: Rng, panel: Panel) -> Limits {
  Limits {
    budget: rng.below(100 * panel.columns * panel.rows),
    fade: any_byte(edit rng),
    lowest_ceiling: any_byte(edit rng) >> rng.below(2),
    recovery: any_byte(edit rng) >> rng.below(4),
    idle_level: any_idle_level(edit rng),
  }
}
