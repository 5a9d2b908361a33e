// Follows the roster's file through its saves, and decides when what it holds can be believed.
import file_details
import io
import ./half_sorts { Lookout }
import ./identity { Told }
import ./roster { Roster }
import ./sheets

// How long a file has to stay the same if it may still be being written. Waiting for it to be
// closed won't do, since some spreadsheets keep their file open all day.
pub const settle_time = 5s

// How often to look during that time.
pub const recheck_time = 200ms

pub type State = accepted | being_saved | refused(why: Text)

type Contents = bytes(List<u8>) | unreadable(why: Text)
type Verdict = whole(Roster, has_send_to: Bool) | faulty(why: Text)

pub type RosterFile {
  path: Path,
  contents: Contents? = none,
  changed_at: MonotonicTime,
  // When the first save came that has yet to be followed by an accepted or a refused roster.
  pub readonly saving_since: MonotonicTime,
  unsettled: Verdict? = none,  // what the contents say, until they've settled
  told: Told? = none,          // what that verdict went by
  pub readonly state: State = :being_saved,
  // The last roster that was accepted. In any other state, it may be out of date.
  pub readonly crew: Roster,
  pub readonly has_send_to: Bool = false,
  has_accepted: Bool = false,  // false while `crew` is an earlier run's
  lookout: Lookout,
  pub is_crew_saved: Bool = true,
}

// `crew` is the last roster that an earlier run accepted.
pub fn RosterFile.new(path: Path, take crew: Roster = Map()) -> RosterFile {
  now = Clock.monotonic()
  RosterFile { path, changed_at: now, saving_since: now, crew, lookout: Lookout.new() }
}

// Goes on as a new run would that remembered `crew`, but needn't wait again for the same contents.
pub fn RosterFile.start_over(edit self, take crew: Roster, told: Told) {
  @crew = crew
  @has_accepted = false
  @lookout.note_restart()
  @state = :being_saved
  @judge(told)
}

// Reads the file again. Returns true if that accepts this run's first roster, or one that changes
// somebody's plans.
pub fn RosterFile.refresh(edit self, told: Told) -> Bool {
  @look(told)
  if not @has_settled() { return false }
  match take @unsettled.take() {
    some(:whole(crew, has_send_to)) => return @accept(crew, has_send_to)
    some(:faulty(why)) => @state = :refused(why)
    none => {}
  }

  false
}

// Reads the file, and judges it if there's any reason to expect a new verdict.
fn RosterFile.look(edit self, told: Told) {
  // The bytes are compared, since a quick edit can leave a file's size and time as they were.
  stat = @stat()
  contents = read_contents(@path)
  if @contents != contents {
    @lookout.note_new_contents(stat, had_unsettled_roster: @has_unsettled_roster())
    @contents = contents
    @judge(told)
    @start_settling()
  } else if @state is :accepted and @may_end_a_hold(told) {
    @judge(told)
  }

  if @state is :accepted or @has_unsettled_roster() { @lookout.note_whole(stat) }
}

// Whether a row is faulty can depend on who has a coming trip, which changes with no save.
fn RosterFile.may_end_a_hold(self, told: Told) -> Bool {
  @told is some(then) and roster.held_workers(@crew).any(key => {
    then.today != told.today or then.accounts.get(key) != told.accounts.get(key)
  })
}

fn RosterFile.has_unsettled_roster(self) -> Bool { @unsettled is some(:whole(_, _)) }

fn RosterFile.start_settling(edit self) {
  @changed_at = Clock.monotonic()
  if @state is not :being_saved { @saving_since = @changed_at }
  @state = :being_saved
}

// A program that overwrites the file in place can leave a mix of two rosters that has the right
// count. So a roster is only believed at once if Linux says that nobody has the file open for
// writing, and it still reads the same after that.
fn RosterFile.has_settled(self) -> Bool {
  if Clock.monotonic() >= @changed_at + settle_time { return true }
  if not @has_unsettled_roster() { return false }
  is_open = io.is_open_for_writing(@path) catch _ { none }
  is_open == false and @contents == read_contents(@path)
}

fn read_contents(path: Path) -> Contents {
  bytes = file_details.open_regular_file(path).read_all() catch e {
    return :unreadable("{e.reason}")
  }

  :bytes(bytes)
}

fn RosterFile.judge(edit self, told: Told) {
  @unsettled = @contents.map(contents => @verdict_on(contents, told))
  @told = told
}

fn RosterFile.verdict_on(self, contents: Contents, told: Told) -> Verdict {
  sheet = match contents {
    :bytes(bytes) => sheets.parse(bytes) catch problem { return :faulty(problem.message()) }
    :unreadable(why) => return :faulty(why)
  }

  crew = identity.identify(take sheet.rows, @crew, told)
  if @lookout.refusal(crew, @crew, @stat()) is some(why) { return :faulty(why) }
  :whole(crew, sheet.has_send_to)
}

// Returns true if it's this run's first roster, or it changes somebody's plans.
fn RosterFile.accept(edit self, take crew: Roster, has_send_to: Bool) -> Bool {
  roster.fill_in_held_plans(edit crew, @crew)
  has_changed = not @has_accepted or not roster.has_same_plans(crew, @crew)
  if crew != @crew { @is_crew_saved = false }
  @lookout.note_accepted()
  @has_accepted = true
  @crew = crew
  @has_send_to = has_send_to
  @state = :accepted
  has_changed
}

fn RosterFile.stat(self) -> io.Stat? {
  io.stat(@path) catch _ { none }
}
