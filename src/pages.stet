// The screens that are only read.
import extra/term_ui as ui
import ./app { App }
import ./audit { Audit }
import ./cases
import ./handbook { Rule }
import ./look { run }
import ./pin_rows
import ./records
import ./story
import ./workings

// A page that scrolls if the terminal is too small for it.
fn sheet(title: Str, children: fn()) {
  ui.panel(
    title,
    height: :fill,
    () => ui.scroll(title, () => ui.column(padding: (1, 0), children: children)),
  )
}

fn blank() { ui.label("") }

fn quote(speaker: Str, words: Str) {
  ui.styled_text([run("{speaker}: ", look.strong), run("“{words}”", look.speech)])
}

pub fn briefing(edit app: App) {
  branch = story.branch(app.seed, app.number)
  sheet("The Too Perfect Checklist", () => {
    blank()
    ui.text("{story.chain_name}, {branch.place}", style: look.pinned)
    ui.text(
      "This branch claims a flawless morning. You're the franchise auditor, and you doubt it."
    )
    blank()
    quote(branch.manager, branch.boast)
    blank()
    quote("A note under your wiper", "Ask them about {app.audit.dealt.tip.title()}.")
    blank()
    ui.text(
      "One entry in the opening checklist is false. Every other record is true. Pin the records "
        + "that can't all be right by the handbook, and nothing else, and then accuse."
    )
    blank()
    ui.text(
      "An accepted proof leads to the back office, where you get two looks at the kitchen camera "
        + "and name the false entry. A wrong name costs a star."
    )
    blank()
    ui.text(
      "The shortest proof here takes {cases.chain_length(app.number)} records.",
      style: look.strong,
    )
    if app.number > 1 {
      ui.text(
        "A record with no time (--:--) still had to wait its turn, so add up the waits from one written time to the next."
      )
    }
  })

  look.key_row([("Enter", "open the records"), ("h", "handbook"), ("?", "keys"), ("q", "quit")])
  if ui.is_pressed(:enter) { app.page = :desk }
}

pub fn rules() {
  sheet("{story.chain_name} Opening Handbook", () => {
    for rule in Rule.all {
      ui.row(() => {
        ui.label("{rule.number()} {rule.title}", style: look.strong, width: :fixed(14))
        ui.text(rule.text(), width: :fill)
      })
    }

    blank()
    ui.text(
      "Waiting longer is always allowed. Only a record can show who did a job, or with what, so a "
        + "proof has to pin every link.",
      style: look.muted,
    )
  })
}

const general_guide: List<(Text, Text)> = [
  ("↑ ↓", "Move. Page Up, Page Down, Home and End go further"),
  ("← →", "Show one ledger, or all of them"),
  ("/, s", "Search for words, or switch between sorting by time and by ledger"),
  ("1-5, t", "Follow a link to a person, a thing or a time, or follow the tip-off"),
  ("Esc", "Go back"),
  ("d", "Put away the record under the cursor. It's free, and a pin stays"),
  ("u", "Bring back the last record put away that matches this list"),
  ("x", "Clear the ledger, link, search and sort. What's put away stays away"),
  ("n, t", "Go on from a closing page, or start a new tour from the report"),
  ("h, q", "Read the handbook, or quit, which y confirms. Nothing is saved"),
]

const guide_before_proof: List<(Text, Text)> = [
  ("Space", "Pin or unpin a record"),
  ("b", "Open the pinboard, which adds up the waits for you"),
  ("a", "Accuse, with the pins as your proof. Each new refusal costs a star"),
  ("n", "Take a nudge, which shows one record of a proof and costs a star"),
]

const guide_in_office: List<(Text, Text)> = [
  ("↑ ↓", "Choose a suspect, which is a checklist entry that you pinned"),
  ("v", "See on camera when its job was done. You get two looks per case"),
  ("Enter", "Name it as false, and y confirms. A wrong name costs a star"),
  ("Esc", "Leave for the records. From there, a or b brings you back"),
]

pub fn keys(app: App) {
  sheet("Keys", () => {
    key_lines(general_guide)
    if not app.audit.is_proved or app.audit.is_closed() {
      ui.label("Until your proof is accepted", style: look.strong)
      key_lines(guide_before_proof)
    }

    ui.label(
      "In the back office, once your proof is accepted and your pins are fixed",
      style: look.strong,
    )
    key_lines(guide_in_office)
  })
}

fn key_lines(guide: [(Text, Text)]) {
  for (key, action) in guide {
    look.line([run(key.pad_end(8), look.key_style), run(action)])
  }
}

pub fn closed(edit app: App) {
  dealt = app.audit.dealt
  (entry, truth) = (dealt.file[dealt.forged], dealt.truth)
  sheet("Case closed", () => {
    look.line([
      run("The false entry is {records.reference(dealt.file, dealt.forged)}. ", look.alarm),
      run(
        naming_text(app.audit),
        if app.audit.is_named_rightly() { look.praise } else { look.pinned },
      ),
    ])
    look.line([run("It says   ", look.muted), run("{entry.time_text()} {entry.text()}")])
    look.line([
      run("In truth  ", look.muted),
      run("{truth.time_text()} {truth.text()}", look.praise),
    ])
    quote(story.branch(app.seed, app.number).manager, story.confession(dealt.lie))
    blank()
    for working in workings.work_out(dealt.file, app.audit.pins) {
      pin_rows.draw(dealt.file, working, marks_broken: true)
    }
  })

  // The key that leaves must be one that never leads here, or holding it would skip the page.
  next = if app.number < cases.last_case { "next branch" } else { "your report" }
  look.key_row([("n", next), ("↑↓", "scroll"), ("h", "handbook"), ("q", "quit")])
  if ui.is_pressed(:char('n')) { app.move_on() }
}

fn naming_text(closed_case: Audit) -> Text {
  named = closed_case.named else panic("a closed case has a name")
  if not closed_case.is_named_rightly() {
    return "You named {records.reference(closed_case.dealt.file, named)}, which was wrong."
  }

  if closed_case.suspects().size == 1 {
    "You were right: it was your only suspect."
  } else {
    "You were right."
  }
}

pub fn report(edit app: App) {
  total = app.results.sum(result => result.stars)
  named = app.results.count(result => result.is_named_rightly)
  sheet("Report to head office", () => {
    blank()
    for result in app.results {
      place = story.branch(app.seed, result.number).place
      look.line([
        run("{result.number}  {place.pad_end(24)}"),
        run(look.stars(result.stars), look.pinned),
        if result.is_named_rightly {
          run("  ✓ rightly named", look.praise)
        } else {
          run("  ✗ wrongly named", look.alarm)
        },
      ])
    }

    blank()
    ui.text(
      "Not one flawless morning. You earned {total} of {app.results.size * audit.max_stars} stars."
    )
    ui.text(
      "You rightly named {named} of {app.results.size.with_noun("false entry", "false entries")}."
    )
    ui.text("Head office names you {story.rank(total / app.results.size)}.", style: look.praise)
  })

  // The key that leaves can't be n, which leads here, or holding it would skip the report.
  look.key_row([("t", "start a new tour"), ("q", "quit")])
  if ui.is_pressed(:char('t')) { app.start_new_tour() }
}
