// Says how the screen's pixels lie among its zones and samples, and where it has walls.
import ./glow { Positive, max_side }
import ./light_map { Grid }

// The most pixels across a screen.
pub const max_pixels = 65_536

// One direction of the screen. Its pixels and its zones cover the same length.
pub data Extent {
  pixel_count: Int where 1 <= it <= max_pixels,
  zone_count: Int where 1 <= it <= max_side,
  samples_per_zone: Int where 1 <= it <= max_side,
  // Whether the borders between the zones are walls, which no light crosses.
  has_walls: Bool,
} where zone_count * samples_per_zone <= max_side

pub data Layout { across: Extent, down: Extent }

pub fn Layout.new(width: Positive, height: Positive, grid: Grid) -> Layout {
  require max(width, height) <= max_pixels

  (samples_per_zone, walls) = (grid.glow.samples_per_zone, grid.walls())
  Layout {
    across: Extent {
      pixel_count: width,
      zone_count: grid.columns,
      samples_per_zone,
      has_walls: walls.between_columns,
    },
    down: Extent {
      pixel_count: height,
      zone_count: grid.rows,
      samples_per_zone,
      has_walls: walls.between_rows,
    },
  }
}

pub fn Extent.sample_count(self) -> Positive { @zone_count * @samples_per_zone }

// A pixel's center, in 256ths of a sample from the first sample's center. It's kept between the
// outermost samples on its side of the walls, or else of the screen.
pub fn Extent.place_of(self, pixel: Size) -> Int {
  require pixel < @pixel_count

  claim 0 <= result <= (@sample_count() - 1) * 256
  claim @is_inside_walls(pixel, result / 256) and @is_inside_walls(pixel, result.ceil_div(256))

  center = (2 * pixel + 1) * @sample_count() * 128 / @pixel_count - 128
  if not @has_walls { return center.clamp(0, (@sample_count() - 1) * 256) }

  first = (2 * pixel + 1) * @zone_count / (2 * @pixel_count) * @samples_per_zone
  center.clamp(first * 256, (first + @samples_per_zone - 1) * 256)
}

// Which of some equal zones holds a pixel's center. On a border, it's the later one.
pub spec fn zone_of(pixel: Int, pixel_count: Int, zones: Int) -> Int {
  (2 * pixel + 1) * zones / max(2 * pixel_count, 1)
}

// Whether there's no wall between a pixel and a sample.
pub spec fn Extent.is_inside_walls(self, pixel: Int, sample: Int) -> Bool {
  first = zone_of(pixel, @pixel_count, @zone_count) * @samples_per_zone
  if @has_walls { first <= sample < first + @samples_per_zone }
}

pub proof fn places_keep_order(extent: Extent, left: Size, right: Size) {
  require left <= right < extent.pixel_count

  claim extent.place_of(left) <= extent.place_of(right)
}
