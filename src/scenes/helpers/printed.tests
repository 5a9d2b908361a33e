// Texts that several scenes expect, in notices, reminders and status.txt.

pub const first_for_ann = "To: Ann\nNotice 1\n\nNew: OUT\n  date: Sun 10 Jan 2027\n  seat: 1A\n"
pub const first_for_bob = "To: Bob\nNotice 2\n\nNew: OUT\n  date: Wed 20 Jan 2027\n  seat: 2B\n"

// A notice as collect prints it.
pub fn seat_notice(to: Str, number: Int, follows: Int, seat: Str, is_repeat: Bool = false) -> Text {
  mark = if is_repeat { "Repeat: ignore this if you have had it already\n" } else { "" }
  heading = "To: {to}\nNotice {number}, which follows notice {follows}\n{mark}"
  "{heading}\nChanged: OUT\n  date: Sun 10 Jan 2027\n  seat: {seat}\n\n"
}

pub const seat_4c = "\nChanged: OUT\n  date: Sun 10 Jan 2027\n  seat: 4C (was 1A)\n"

pub const seat_5d = "\nChanged: OUT\n  date: Sun 10 Jan 2027\n  seat: 5D (was 2B)\n"
pub const out_is_off = "\nCancelled: OUT\n  was on Sun 10 Jan 2027\n"

pub const to_ann = "To: Ann Berg (417)\nReminder of your trips\nSend to: +47 111\n\n"
pub const all_told = "Everybody has been told.\n"
pub const ann_unsent = "Collected, but perhaps not sent:\n  Ann: notice 3\n"
