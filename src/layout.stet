// Where things go on the screen, so that what one file draws keeps clear of what the others do.
// From the top, the screen has the score's bar, the street, the sidewalk and the keys' bar.
import ./braid { Handle, full_slack }
import ./canvas { Canvas }
import ./crossing { lane_count }

// There's room for the tallest walker and the longest braid.
pub const min_columns = 80
pub const min_rows = 24

// Each lane has a row, with another above it for the dog's head and for crossings.
pub const sidewalk_rows = 2 * lane_count

// The street takes whatever rows the sidewalk and the two bars leave.
pub fn street_rows(screen_rows: Size) -> Int { screen_rows - sidewalk_rows - 2 }

pub const walker_column = 5

// The first handle hangs here, and the others to its left, so that none crosses on its way down.
const first_handle_column = 13

pub fn handle_column(handle: Handle) -> Int { first_handle_column - handle }

// The walker and the hanging leashes have all the columns before this one.
pub const first_open_column = first_handle_column + 1
pub const first_tag_column = first_open_column + 1
pub const first_crossing_column = first_open_column + 2

// The notices start here, and so does the pouch below them.
pub const notice_column = first_open_column + 2

// Levels are the street's rows counted up from the ground, where the walker's shoes are on level 1.
pub fn row_of(street: Canvas, level: Int) -> Int { street.rows - level }

// The tags and the treats' numbers are on the ruler's levels. The notices and the pause card stay
// above those, so that they hide none.
pub const ruler_levels = full_slack

pub data NoticeRows { bump: Int, stopping: Int, caught: Int }

pub fn notice_rows(street: Canvas) -> NoticeRows {
  // All three can show at once, even in the smallest window.
  claim if street.rows >= street_rows(min_rows) {
    0 <= result.bump < result.stopping < result.caught < row_of(street, ruler_levels)
  }

  NoticeRows { bump: 0, stopping: 1, caught: row_of(street, ruler_levels + 1) }
}

// A card is clear of the walker, so that it never hides a leash.
pub fn card_middle_column(street: Canvas) -> Int { (first_open_column + street.columns) / 2 }

// The blank rows above a card's first line, and below its last.
pub const card_margin = 1

// The row of the first line, for a card in the middle of the street.
pub fn centered_card_row(street: Canvas, line_count: Size) -> Int { (street.rows - line_count) / 2 }

// The same for the pause card, which is only as near the middle as the ruler lets it be.
pub fn pause_card_row(street: Canvas, line_count: Size) -> Int {
  claim result + line_count + card_margin <= row_of(street, ruler_levels)

  lowest = row_of(street, ruler_levels) - card_margin - line_count
  min(centered_card_row(street, line_count), lowest)
}
