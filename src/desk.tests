// Presses keys on a night, and reads back the screen and the saved checklist.
import extra/term_ui as ui
import ./app { App }
import ./night { Night }
import ./samples { app_at_six, letters_jobs, letters_log, moment_at, parse_night, six_o_clock }
import ./shown { entry_in, squeezed }
import ./view

pub type Desk {
  pub readonly app: App,
  pub readonly saved: Text = "",
  // The screen just as it was last drawn, with its borders and spacing.
  pub readonly screen: Text = "",
  session: ui.Session,
  highlighted: Text = "",
}

// By default the screen is large enough for everything to be in sight, and for no line to wrap.
pub fn Desk.new(take night: Night, columns: u16 = 300, rows: u16 = 120) -> Desk {
  Desk { app: app_at_six(night), session: ui.Session.new((columns, rows)) }
}

// The events are such as "01:00 pay ok", and the screen has 24 rows.
pub fn desk_for(jobs: List<Text>, events: List<Text>, columns: u16 = 80) -> Desk {
  night = parse_night(
    "job,minutes,repeat,deadline,uses,produces\n{jobs.join("\n")}",
    events.map(event => "2027-01-07 {event}").join("\n"),
  )

  Desk.new(night, columns, 24)
}

// The night of `letters_jobs`.
pub fn letters() -> Desk { Desk.new(parse_night(letters_jobs(), letters_log), 100, 50) }

// Returns the lines that aren't blank, without their borders or any extra spaces. A terminal sends
// Escape and then a key just as it does Alt with that key, and `uses_alt` says which is meant.
pub fn Desk.press(edit self, keys: Str, uses_alt: Bool = true) -> List<Text> {
  @session.send_keys(keys, uses_alt)
  frame = @session.render((edit provider) => with ui.View = edit provider {
    view.show(edit @app, six_o_clock().local, text => {
      @saved = text
      :saved("out.txt")
    })
  })

  @screen = frame.text()
  @highlighted = ui.highlighted_text(frame)
  squeezed(@screen.replace("│", "").lines())
}

// Presses the keys, and returns the first line of each step on the screen.
pub fn steps_after(edit desk: Desk, keys: Str) -> List<Text> {
  desk.press(keys).filter(line => line.starts_with("["))
}

// Returns the keys for marks that the help line offers, such as "df".
pub fn Desk.offered_marks(self) -> Text {
  help = squeezed(@screen.lines()).last() else ""
  offers: List<Str> = ["s started", "d done", "f failed", "a again"]
  offers.filter(offer => help.contains(offer)).map(offer => Text(offer[..1])).join("")
}

pub fn Desk.has_quit(self) -> Bool { @session.has_quit() }

pub fn Desk.wait_until(edit self, clock: Str) { @app.set_start(moment_at(clock)) }

// Returns the line of the step that's selected on the screen.
pub fn Desk.selection(self) -> Text {
  squeezed(@highlighted.lines()).first_where(line => line.starts_with("[")) else ""
}

// Returns whether the screen has all of that line, as a large one would show it.
pub fn Desk.shows_selection(self) -> Bool {
  var large = Desk { app: @app, session: ui.Session.new((300, 120)) }
  _ = large.press("")
  unspaced(@highlighted).contains(unspaced(large.selection()))
}

fn unspaced(text: Str) -> Text { text.words().list().join("") }

// Returns as one line the text in the panel or dialog whose title begins so, and none from around
// it.
pub fn Desk.box(self, title: Str) -> Text {
  (above, some(below)) = @screen.cut_text("╭ {title}") else panic("{title} isn't on the screen")
  left = (above.cut_last('\n').1 else above).char_count()
  var words = List<Text>()
  for line in below.lines()[1..] {
    chars = line.char_list()
    if chars[left] == '╰' { break }
    var inside = ""
    for char in chars[left + 1..] {
      if char is '│' | '┃' { break }
      inside.push_char(char)
    }

    for word in inside.words() { words.push(word) }
  }

  words.join(" ")
}

pub fn Desk.entry(self, name: Str) -> Text { entry_in(@saved, name) }
