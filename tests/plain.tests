// Slow and obvious versions of the package's stages, which call none of its code.
import backlight { Panel }
import /stages/glow { Glow }

// The light on each sample, from asking every lamp in turn.
pub fn light_map(columns: Int, rows: Int, glow: Glow, levels: [u8]) -> List<Int> {
  zone = glow.samples_per_zone
  (side, width) = ((2 * glow.reach + 1) * zone, columns * zone)
  List.filled_by(width * rows * zone, at => {
    var light = 0
    for lamp, level in levels {
      x = at % width - (lamp % columns - glow.reach) * zone
      y = at / width - (lamp / columns - glow.reach) * zone
      if 0 <= x < side and 0 <= y < side { light += Int(level) * glow.values[y * side + x] }
    }

    light
  })
}

// Gives the lamps a first guess, and then lifts them for zones that are ever farther away. Returns
// the levels after each ring, from a zone's own lamp to the glow's reach.
pub fn ring_levels(columns: Int, rows: Int, glow: Glow, needs: [Int]) -> List<List<u8>> {
  var levels = List.filled(columns * rows, u8(0)), rings = List<List<u8>>()
  full = light_map(columns, rows, glow, levels.map(_ => 255))
  for step in 0..=glow.reach + 1 {
    ring = max(step - 1, 0)
    light = light_map(columns, rows, glow, levels)
    left = levels.map(level => 255 - level)
    room = if step == 0 { full } else { light_map(columns, rows, cropped(glow, ring), left) }
    for lamp, edit level in levels {
      shone_on = zones_shone_on(columns, rows, glow, lamp)
      var lift = 0
      for at, need in needs {
        x = at % (columns * glow.samples_per_zone) / glow.samples_per_zone
        y = at / (columns * glow.samples_per_zone) / glow.samples_per_zone
        is_near = (x - lamp % columns).abs() <= ring and (y - lamp / columns).abs() <= ring
        if is_near and shone_on.has(y * columns + x) and room[at] > 0 {
          lift = max(lift, min((256 * (need - light[at])).ceil_div(room[at]), 256))
        }
      }

      level += u8((lift * left[lamp]).ceil_div(256))
    }

    if step > 0 { rings.push(levels) }
  }

  rings
}

// The idling lamps and the first ring are wanted at any cost, and each later ring is dealt what's
// left.
pub fn rationed(rings: [List<u8>], idle_level: Int, budget: Int) -> List<u8> {
  var levels = with_idle(rings[min(1, rings.size - 1)], idle_level, budget)
  for ring in 2..rings.size { levels = dealt(levels, rings[ring], budget) }
  levels
}

pub fn settled(wanted: [u8], budget: Int) -> List<u8> { dealt(wanted.map(_ => 0), wanted, budget) }

// Deals what's left of the budget one level at a time, to the dimmest lamps that want more.
fn dealt(start: [u8], wanted: [u8], budget: Int) -> List<u8> {
  var levels = copy start, left = budget - start.sum(level => Int(level))
  for dimmest in 0..255 {
    for lamp, edit level in levels {
      if left > 0 and level == dimmest and level < wanted[lamp] {
        level += 1
        left -= 1
      }
    }
  }

  levels
}

// Deals the budget to the lamps in turn, up to the idle level, and raises any that want less.
pub fn with_idle(wanted: [u8], idle_level: Int, budget: Int) -> List<u8> {
  var idle = List.filled(wanted.size, u8(0))
  for turn in 0..min(idle_level * wanted.size, budget) { idle[turn % wanted.size] += 1 }
  List.filled_by(wanted.size, i => max(wanted[i], idle[i]))
}

// The zones that get some light when just this lamp is on.
pub fn zones_shone_on(columns: Int, rows: Int, glow: Glow, lamp: Int) -> Set<Int> {
  zone = glow.samples_per_zone
  side = (2 * glow.reach + 1) * zone
  var zones = Set<Int>()
  for at, value in glow.values {
    x = lamp % columns - glow.reach + at % side / zone
    y = lamp / columns - glow.reach + at / side / zone
    if value > 0 and 0 <= x < columns and 0 <= y < rows { zones.add(y * columns + x) }
  }

  zones
}

// The middle of a glow's table, as far as `reach` zones from its lamp.
fn cropped(glow: Glow, reach: Int) -> Glow {
  zone = glow.samples_per_zone
  (side, margin) = ((2 * reach + 1) * zone, (glow.reach - reach) * zone)
  values = List.filled_by(side * side, at => {
    glow.values[(margin + at / side) * (side + 2 * margin) + margin + at % side]
  })

  Glow.new(zone, reach, values)
}

pub fn channels(pixel: u32) -> List<Int> { [16, 8, 0].map(shift => Int(pixel >> shift) % 256) }

pub fn peak(pixel: u32) -> Int { channels(pixel).max() else 0 }

pub fn rolled_code(code: Int, ceiling: Int) -> Int { min(code, ceiling - (255 - code) / 3) }

// Lowers each pixel's brightness toward the ceiling, and its channels in proportion.
pub fn rolled(frame: [u32], ceiling: Int) -> List<u32> {
  frame.map(pixel => {
    given = peak(pixel)
    if given == 0 { return pixel }
    kept = rolled_code(given, ceiling)
    var result = pixel >> 24
    for code in channels(pixel) {
      is_half_or_more = 2 * (code * kept % given) >= given
      result = result * 256 + u32(code * kept / given + Int(is_half_or_more))
    }

    result
  })
}

// The code that a channel appears to have. A gain of 4096 leaves it as it is.
pub fn seen(code: Int, gain: Int) -> Int { min((2 * code * gain + 4096) / 8192, 255) }

// The nearest quotient by real division, raised if that would look too dark.
pub fn corrected_code(code: Int, divisor: Int) -> Int {
  if code == 0 { return 0 }
  var quotient = (2 * code * 4096 + divisor) / (2 * divisor)
  while seen(quotient, divisor) < code { quotient += 1 }
  min(quotient, 255)
}

// Returns the corrected pixel, and how it looks.
pub fn correct(pixel: u32, gain: Int, leak: Int) -> (u32, u32) {
  divisor = if seen(255, gain) < peak(pixel) { 16 * peak(pixel) } else { gain }
  var corrected = pixel >> 24, view = pixel >> 24
  for code in channels(pixel) {
    quotient = corrected_code(code, divisor)
    corrected = corrected * 256 + u32(quotient)
    view = view * 256 + u32(seen(max(quotient, leak), gain))
  }

  (corrected, view)
}

// Encodes the light's first 11 significant bits. White is a table's 4096 at level 255.
pub fn gain(light: Int, gamma: F64) -> Int {
  var step = 1
  while light / step >= 2048 { step *= 2 }
  share = F64(light / step * step) / F64(255 * 4096)
  (4096.0 * share.pow(1.0 / gamma)).round().to_int() else panic("a gain is finite")
}

// The least light that shows the code, or the brightest code that the light `most` can show.
pub fn need(code: Int, most: Int, gamma: F64) -> Int {
  shown = min(code, seen(255, gain(most, gamma)))
  var too_little = -1, enough = most
  while enough - too_little > 1 {
    middle = (too_little + enough) / 2
    if seen(255, gain(middle, gamma)) >= shown { enough = middle } else { too_little = middle }
  }

  enough
}

// The samples that a pixel's center lies between along one axis, with their weights in 256ths.
fn neighbors(pixel: Int, pixel_count: Int, sample_count: Int, walls: Int) -> List<(Int, Int)> {
  center = 256 * sample_count * (2 * pixel + 1) / (2 * pixel_count)
  (passed, length) = (walls_passed(pixel, pixel_count, walls), 256 * sample_count / (walls + 1))
  inside = center.clamp(passed * length + 128, (passed + 1) * length - 128)
  List
    .filled_by(sample_count, sample => (sample, 256 - (256 * sample + 128 - inside).abs()))
    .filter(pair => pair.1 > 0)
}

// Counts how many of some evenly spaced walls a pixel's center is on or past.
pub fn walls_passed(pixel: Int, pixel_count: Int, walls: Int) -> Int {
  var passed = 0
  for wall in 1..=walls {
    passed += Int(2 * wall * pixel_count <= (2 * pixel + 1) * (walls + 1))
  }

  passed
}

// Whether there are walls between the columns of zones, and between the rows.
pub fn walls(glow: Glow) -> (Bool, Bool) {
  zones = 2 * glow.reach + 1
  lit = zones_shone_on(zones, zones, glow, zones * zones / 2)
  (lit.all(zone => zone % zones == glow.reach), lit.all(zone => zone / zones == glow.reach))
}

pub data Sizes {
  width: Int,
  height: Int,
  map_width: Int,
  map_height: Int,
  // How many evenly spaced walls there are between the columns of samples, and between the rows.
  column_walls: Int = 0,
  row_walls: Int = 0,
}

// Each pixel's gain, interpolated across and then down.
pub fn pixel_gains(sizes: Sizes, light: [Int], gamma: F64) -> List<Int> {
  gains = light.map(sample => gain(sample, gamma))
  List.filled_by(sizes.width * sizes.height, at => {
    across = neighbors(at % sizes.width, sizes.width, sizes.map_width, sizes.column_walls)
    down = neighbors(at / sizes.width, sizes.height, sizes.map_height, sizes.row_walls)
    total = down.sum(((y, y_weight)) => {
      row = across.sum(((x, x_weight)) => x_weight * gains[y * sizes.map_width + x])
      y_weight * ((row + 128) / 256)
    })

    (total + 128) / 256
  })
}

// For each sample, the brightest code among the pixels that depend on it.
pub fn sample_peaks(sizes: Sizes, frame: [u32]) -> List<Int> {
  var peaks = List.filled(sizes.map_width * sizes.map_height, 0)
  for at, pixel in frame {
    for (y, _) in neighbors(at / sizes.width, sizes.height, sizes.map_height, sizes.row_walls) {
      for (x, _) in neighbors(at % sizes.width, sizes.width, sizes.map_width, sizes.column_walls) {
        peaks[y * sizes.map_width + x] = max(peaks[y * sizes.map_width + x], peak(pixel))
      }
    }
  }

  peaks
}

// The ceilings that the rules let a frame take, given which of the codes from 0 to 255 would fit.
pub fn ceilings(last: Int, lowest_ceiling: Int, recovery: Int, fits: [Bool]) -> List<Int> {
  lowest = max(lowest_ceiling, 85)
  var allowed = List.filled_by(256, code => Int(code)).filter(c => lowest <= c <= last + recovery)
  if allowed.is_empty() { allowed.push(lowest) }

  highest = allowed[allowed.size - 1]
  if fits[highest] { return [highest] }
  start = if allowed.has(last) and fits[last] { last } else { lowest }
  if not fits[start] { return [start] }
  allowed.filter(c => c >= start and fits[c] and not fits[c + 1])
}

pub fn sizes_of(panel: Panel, lamp: Glow) -> Sizes {
  (has_column_walls, has_row_walls) = walls(lamp)
  Sizes {
    width: panel.width,
    height: panel.height,
    map_width: panel.columns * lamp.samples_per_zone,
    map_height: panel.rows * lamp.samples_per_zone,
    column_walls: if has_column_walls { panel.columns - 1 } else { 0 },
    row_walls: if has_row_walls { panel.rows - 1 } else { 0 },
  }
}

pub fn leak_of(panel: Panel) -> Int {
  (255.0 / panel.contrast.pow(1.0 / panel.gamma)).round().to_int_clamped(0, 255)
}

// The light that each sample needs.
pub fn needs_of(panel: Panel, lamp: Glow, frame: [u32]) -> List<Int> {
  all_on = List.filled(panel.columns * panel.rows, u8(255))
  full = light_map(panel.columns, panel.rows, lamp, all_on)
  peaks = sample_peaks(sizes_of(panel, lamp), frame)
  List.filled_by(full.size, at => need(peaks[at], full[at], panel.gamma))
}

// The brightest code that these levels can show at each sample.
pub fn codes_shown(panel: Panel, lamp: Glow, levels: [u8]) -> List<Int> {
  light_map(panel.columns, panel.rows, lamp, levels)
    .map(sample => seen(255, gain(sample, panel.gamma)))
}
