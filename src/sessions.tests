// How long a session lasts, since crews share computers with their supervisors.
import sim { always }
import test_server { NetworkMode }
import test_tabs { BrowserTab, css, open_tab, role }
import server/scenarios { wait }
import ../share/note { Note }
import ./account { join_by_form, joined, sign_in_by_form, signed_in }
import ./main { play }
import ./scenes { Scene, february, saved_notes, worked_trial }

with scenarios, test_tabs

const remark = "My back hurts"
const first_note = Note { tiredness: :spent, remark }

// Ann has a note, and signs in to read it.
fn reading_notes() -> (Scene, BrowserTab) {
  scene = worked_trial()
  scene.note(scene.ann, february(22), first_note)
  tab = open_tab("/trials/{scene.id}/notes")
  sign_in_by_form(tab, "ann", "a-password")
  expect tab.screen().contains(remark)
  (scene, tab)
}

test "the next person at a computer gets the sign-in form, and no notes" {
  play(() => {
    (scene, at_nine) = reading_notes()
    at_nine.close()
    wait(25m)
    later = open_tab("/trials/{scene.id}/notes")
    expect later.screen().contains(remark)
    received_by_then = later.received_text().size
    later.close()
    wait(35m)
    at_ten = open_tab("/trials/{scene.id}/notes")
    expect at_ten.is_visible("Sign in") and not at_ten.screen().contains(remark)
    expect not at_ten.received_text()[received_by_then..].contains(remark)
  })
}

test "someone who uses the app all day has to sign in again after 12 hours" {
  set_time_limit(10m)
  play(() => {
    (_, tab) = (worked_trial(), open_tab("/"))
    sign_in_by_form(tab, "bo", "a-password")
    tab.close()

    // That's from 09:20 to 20:40.
    for _ in 0..35 {
      wait(20m)
      visit = open_tab("/")
      expect visit.is_visible("Terminal 2 ramp")
      visit.close()
    }

    wait(25m)
    too_late = open_tab("/")
    expect too_late.is_visible("Sign in") and not too_late.is_visible("Terminal 2 ramp")
  })
}

test "a session lasts for just 30 minutes after its last use" {
  (pause, is_signed_in) = each((29m + 50s, true), (30m + 10s, false))
  play(() => {
    ann = joined("ann")
    wait(10m)
    _ = ann.send(Server.account.my_name())
    wait(pause)
    expect ann.post_call(Server.account.my_name()).status() == if is_signed_in { 200 } else { 401 }
  })
}

test "a page that's left open isn't use, even as it follows changes, and then hides its notes" {
  set_time_limit(10m)
  play(() => {
    (scene, tab) = reading_notes()
    wait(20m)
    scene.work(scene.ann, [25])
    wait(9m)
    expect tab.screen().contains(remark)
    wait(2m)
    expect tab.is_visible("Your session has ended.") and not tab.screen().contains(remark)
  })
}

test "a tab that's in the background or offline hides its notes once it reaches the server" {
  set_time_limit(10m)
  is_offline = each(true, false)
  play(() => {
    (_, tab) = reading_notes()
    if is_offline { tab.set_network(:offline) } else { tab.hide() }
    wait(31m)
    if is_offline { tab.set_network(:ok) } else { tab.show() }
    wait(10s)
    expect tab.is_visible("Your session has ended.") and not tab.screen().contains(remark)
  })
}

// ## A note that's open when its session ends

const remark_field = "Anything to remember?"
const typed_remark = "A long night"
const other_remark = "From my phone"

type Place =
  | diary
  | question
  | new_note
  | saved_note
  | note_on_overview
  | note_changed_elsewhere
  | quoted_typing

// What Ann enters differs in every field from the note that she has saved.
fn write_note(tab: BrowserTab, button: Str) {
  tab.click(button)
  tab.click(role(:radio, "Drained"))
  tab.click("Slept badly")
  tab.type(remark_field, typed_remark)
}

// Ann's page, as she walks away from it. Both Back and Forward lead to other screens.
fn page_left_at(place: Place) -> (Scene, BrowserTab) {
  (scene, tab) = reading_notes()
  for section in [
    "Days",
    if place is :note_on_overview { "Overview" } else { "My notes" },
    "Crew",
  ] {
    tab.click(section)
  }

  tab.back()
  match place {
    :diary => {}
    :question => tab.click("Delete Monday, Feb 22")
    :new_note => write_note(tab, "Add a note for Tuesday, Feb 23")
    :saved_note => write_note(tab, "Edit Monday, Feb 22")
    :note_on_overview => write_note(tab, "Add a note")
    :note_changed_elsewhere => {
      write_note(tab, "Add a note for Tuesday, Feb 23")
      scene.note(scene.ann, february(23), Note { tiredness: :fine, remark: other_remark })
      wait(3s)
      tab.click("Save")
      expect tab.screen().contains(other_remark)
    }
    :quoted_typing => {
      write_note(tab, "Add a note for Tuesday, Feb 23")
      tab.back()
      tab.forward()
      expect tab.screen().contains("You had typed")
    }
  }

  (scene, tab)
}

fn wait_for_session_to_end(tab: BrowserTab) {
  expect shows_a_note(tab)
  wait(31m)
  expect tab.is_visible("Your session has ended.")
}

// `screen` leaves out a dialog that's under another, though the browser still draws it.
fn shows_a_note(tab: BrowserTab) -> Bool { tab.is_visible(css("textarea, .choice, .note")) }

fn shows_a_remark(tab: BrowserTab) -> Bool {
  [remark, typed_remark, other_remark].any(secret => tab.screen().contains(secret))
}

test "Escape doesn't show an open note, print it or throw it away" {
  set_time_limit(10m)
  place = each(Place.new_note, Place.saved_note)
  play(() => {
    (scene, tab) = page_left_at(place)
    wait_for_session_to_end(tab)
    always(
      () => not shows_a_note(tab),
      () => {
        for _ in 0..5 {
          tab.set_printing(true)
          tab.set_printing(false)
          tab.press("escape")
        }

        tab.set_printing(true)
        tab.set_printing(false)
      },
    )

    sign_in_by_form(tab, "ann", "a-password")
    expect tab.is_checked(role(:radio, "Drained")) and tab.value(remark_field) == typed_remark
    tab.click("Save")
    typed = Note { tiredness: :drained, strains: [:sleep], remark: typed_remark }
    expect saved_notes(signed_in("ann"), scene.id).values()
      == if place is :saved_note { [typed] } else { [typed, first_note] }
  })
}

test "someone else who signs in over an open note sees none of it, and it isn't saved" {
  set_time_limit(10m)
  play(() => {
    (scene, tab) = page_left_at(:new_note)
    wait_for_session_to_end(tab)
    always(() => not shows_a_note(tab), () => sign_in_by_form(tab, "sue", "a-password"))
    expect tab.is_visible("People") and not shows_a_remark(tab)
    expect tab.count(css("#notices *")) == 0
    expect saved_notes(signed_in("ann"), scene.id).values() == [first_note]
  })
}

test "a newcomer who joins over an open note sees none of it, and isn't told that it was there" {
  set_time_limit(10m)
  play(() => {
    (scene, tab) = page_left_at(:new_note)
    wait_for_session_to_end(tab)
    always(() => not shows_a_note(tab), () => join_by_form(tab, "ed"))
    expect tab.is_visible("There's no such trial, or you aren't on its crew.")
    expect tab.count(css("#notices *")) == 0
    expect saved_notes(signed_in("ann"), scene.id).values() == [first_note]
  })
}

test "Back doesn't lose a note when its session ends for a second time" {
  set_time_limit(10m)
  play(() => {
    (_, tab) = page_left_at(:new_note)
    for _ in 0..2 {
      wait(31m)
      tab.back()
      sign_in_by_form(tab, "ann", "a-password")
      expect tab.value(remark_field) == typed_remark
    }
  })
}

// ## Whatever is open, and whatever is pressed

// All that someone can do at the sign-in form, short of signing in or loading another page.
type Meddling =
  | escape
  | tab_and_escape
  | enter
  | wrong_password
  | joining
  | back_and_forward
  | switching_tabs
  | going_offline
  | printing

fn meddle(tab: BrowserTab, meddling: Meddling) {
  match meddling {
    :escape => for _ in 0..3 { tab.press("escape") }
    :tab_and_escape => for key in ["tab", "tab", "escape", "escape", "escape"] { tab.press(key) }
    :enter => tab.press_in("Email", "enter")
    :wrong_password => sign_in_by_form(tab, "sue", "a-guess")
    :joining => for button in ["Create an account", "Back"] { tab.click(button) }
    :back_and_forward => {
      tab.back()
      tab.forward()
    }
    :switching_tabs => {
      tab.hide()
      tab.show()
    }
    :going_offline => for mode in [NetworkMode.offline, NetworkMode.ok] { tab.set_network(mode) }
    :printing => for is_printing in [true, false] { tab.set_printing(is_printing) }
  }

  wait(1s)
}

// The page's notices are drawn in the sign-in form, and one of them could quote a remark.
fn draws_only_sign_in(tab: BrowserTab) -> Bool {
  elsewhere = ":not(.sign-in-again, .sign-in-again *)"
  tab.texts(css("body {elsewhere}")).all(text => text.is_empty())
    and not tab.is_visible(css(":is(input, textarea, select, svg){elsewhere}"))
    and not shows_a_remark(tab)
}

test "a page whose session has ended draws only the sign-in form, and keeps a note's typing" {
  set_time_limit(10m)
  place = each(Place.all)
  play(() => {
    (_, tab) = page_left_at(place)
    was_writing = tab.is_visible(role(:dialog, "Your note"))
    expect not draws_only_sign_in(tab)
    wait(31m)
    always(
      () => draws_only_sign_in(tab),
      () => {
        for meddling in Meddling.all {
          for _ in 0..3 { meddle(tab, meddling) }
        }
      },
    )

    sign_in_by_form(tab, "ann", "a-password")
    if was_writing {
      expect tab.is_checked(role(:radio, "Drained")) and tab.is_checked("Slept badly")
      expect tab.value(remark_field) == typed_remark
    }
  })
}
