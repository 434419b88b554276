// The three numbers that a stage has.
//
// - Its *position* counts just the stages, in the order that they were declared. Programs use this.
// - Its *row* counts the feed, the stages as they were declared, and the drain, as a report does.
// - Its *step* counts those in the order of a plain loop, which puts off a stage that waits for a
//   later one. A ring runs by steps, and a Sequence converts between those and rows.
//
// The feed's row is also its step, and so is the drain's.

pub const feed = 0

// The drain's number, among this many rows or steps.
pub inline fn drain_among(count: Size) -> Int { count - 1 }

pub inline fn row_count(stage_count: Size) -> Int { stage_count + 2 }

pub inline fn stage_row(position: Size) -> Int { position + 1 }

// The feed's row and the drain's give a position that no stage has.
pub inline fn stage_position(row: Size) -> Int { row - 1 }

// Of a value for each row or step, leaves out the feed's and the drain's.
pub inline fn just_stages<T>(all: [T]) -> [T] { all[1..all.size - 1] }
