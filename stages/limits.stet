// What a caller allows the lamps and the ceiling to do in one frame.

pub data Limits {
  // The most that the lamps' levels may add up to. A lamp's level is from 0 to 255.
  budget: Size,
  // How many levels a lamp may drop in one frame. 255 lets it go out at once.
  fade: u8,
  // How far white may be lowered to fit the budget. Under 85 acts as 85, and 255 means no roll-off.
  lowest_ceiling: u8 = 255,
  // How far the ceiling may rise in one frame.
  recovery: u8 = 255,
  // The level that lamps keep burning at, however dark the picture. The budget and the fade limit
  // come first.
  idle_level: u8 = 0,
}
