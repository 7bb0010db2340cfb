// The state of the game. This module knows nothing about the screen.
import ./audit { Audit, Stars }
import ./browser { Browser }
import ./cases { CaseNumber }
import ./judge
import ./records

pub type Page = briefing | desk | board | office | closed | report

// Something that the player reads on top of the page.
pub type Leaflet = handbook | keys

// What takes the player's next key.
pub type Mode =
  | on_page
  | reading(Leaflet)
  // The desk's search box is open.
  | searching
  // The office is asking if the player means to name the chosen suspect.
  | asking_to_name
  // The question lies over the page, or over the leaflet that was being read.
  | asking_to_quit(over: Leaflet?)

pub data Result { number: CaseNumber, stars: Stars, is_named_rightly: Bool }

pub data App {
  seed: u32,
  number: CaseNumber,
  audit: Audit,
  // The cases of this tour that the player has left behind.
  results: List<Result> = [],
  browser: Browser = Browser.new(),
  page: Page = :briefing,
  mode: Mode = :on_page,
  board_row: Size = 0,
  // Which of the office's suspects is chosen, counting from the top.
  suspect_row: Size = 0,
  // The answer to the player's last key, if it needs one.
  notice: Text = "",
}

pub fn App.new(seed: u32, number: CaseNumber) -> App {
  claim result.number == number and result.audit.dealt.number == number
  claim result.browser.away.is_empty()

  App { seed, number, audit: Audit.new(cases.deal(seed, number)) }
}

// The leaflet that's shown in place of the page, if there is one.
pub fn App.leaflet(self) -> Leaflet? {
  match @mode {
    :reading(leaflet) => leaflet
    :asking_to_quit(over) => over
    :on_page | :searching | :asking_to_name => none
  }
}

pub fn App.is_searching(self) -> Bool { @mode == :searching }

// Gives the keys back to whatever had them before the question.
pub fn App.close_question(edit self) {
  @mode = if @leaflet() is some(leaflet) { :reading(leaflet) } else { :on_page }
}

pub fn App.accuse(edit self) {
  // The page turns for every proof, and for nothing else.
  claim @page
    == if judge.judge(cases.pick(@audit.dealt.file, @audit.pins)) == :proof {
      if @audit.is_closed() { Page.closed } else { Page.office }
    } else {
      old @page
    }

  claim @audit.pins == old @audit.pins

  // That's a slip of the finger, so it costs nothing.
  if @audit.pins.size < 2 {
    proof cases.fewer_pins_are_consistent(@audit.dealt, @audit.pins)
    @notice = "Pin at least two records first, with Space."
    return
  }

  match @audit.accuse() {
    :proof => @page = if @audit.is_closed() { :closed } else { :office }
    :consistent => @notice = "Refused: the pinned records could all be true."
    :cluttered(count) => @notice =
      "Refused: something's wrong here, but {count.with_noun("pin is", "pins are")} irrelevant."
  }
}

pub fn App.look_up(edit self, suspect: Size) {
  proved require @audit.is_suspect(suspect)

  if not @audit.look_up(suspect) {
    @notice = "Refused: you've had both of your looks at the camera."
  }
}

pub fn App.name(edit self, suspect: Size) {
  proved require @audit.is_suspect(suspect)
  claim @page == :closed and @audit.is_closed()

  @audit.name(suspect)
  @page = :closed
}

pub fn App.follow_tip(edit self) { @browser.follow(@audit.dealt.file, :thing(@audit.dealt.tip)) }

pub fn App.put_away(edit self) {
  // It's free, and leaves the pins and the file, which are all that an accusation is judged on.
  claim self == App { ..old self, browser: @browser }

  // It goes the same way whichever entry is false.
  claim browser.keeps_put_away_rule(@audit.dealt.file, old @browser, @browser)

  @browser.put_away(@audit.dealt.file)
}

pub fn App.undo_put_away(edit self) {
  // It's free, changes no pin, and goes the same way whichever entry is false.
  claim self == App { ..old self, browser: @browser }
  claim browser.keeps_undo_rule(@audit.dealt.file, old @browser, @browser)

  @browser.undo_put_away(@audit.dealt.file)
}

pub fn App.nudge(edit self) {
  claim @audit.pins == old @audit.pins

  // A star is never paid for a record that can't be seen.
  claim every at in @audit.hinted {
    (old @audit.hinted).has(at) or @browser.selected(@audit.dealt.file) == at
  }

  if @audit.nudge() is some(at) {
    @browser.go_to(@audit.dealt.file, at)
    @notice = "{records.reference(@audit.dealt.file, at)} is part of a proof. It's marked with a !"
  } else {
    @browser.list_again(@audit.dealt.file, @audit.hinted)
    @notice = "The records marked with a ! are a whole proof. Pin just those."
  }
}

// Leaves a closed case, for the next one or for the report that ends the tour.
pub fn App.move_on(edit self) {
  claim if old @number < cases.last_case {
    @number == old @number + 1 and @audit.dealt.number == @number
  }

  claim @results
    == old @results + [
      Result {
        number: old @number,
        stars: old @audit.stars,
        is_named_rightly: old @audit.named == old @audit.dealt.forged,
      },
    ]

  @results.push(Result {
    number: @number,
    stars: @audit.stars,
    is_named_rightly: @audit.is_named_rightly(),
  })

  if @number == cases.last_case {
    @page = :report
  } else {
    self = App { ..App.new(@seed, @number + 1), results: @results }
  }
}

pub fn App.start_new_tour(edit self) { self = App.new(@seed +% 1, 1) }

// The first case of the tour that's still open, if there is one.
pub fn App.case_to_resume(self) -> CaseNumber? {
  if @audit.is_closed() { CaseNumber.of(@number + 1) } else { @number }
}
