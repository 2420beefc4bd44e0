// Finding a line of the list, with / and n.
import system { FakeDisk }
import ./app { App, Dialog }
import ./desk { Desk, down, large_screen, place_after }
import ./map_file
import ./samples { alder_falls }

with Fs, Disk, FileInfo, FileControl = FakeDisk.new()

test "/ finds a step whatever its case, and n finds the next" {
  expect place_after("/church st\r") == (:roads, 3)
  expect place_after("/church st\rn") == (:roads, 4)
  expect place_after("/church st\r/\r") == (:roads, 4)
  expect place_after("/church st\rnn") == (:roads, 3)
  var desk = Desk(alder_falls())
  screen = desk.press("/quince\r")
  expect desk.app.position == 0 and screen.contains(`Nothing in this list has "quince".`)
}

test "before any search, n or an empty search says how to begin one" {
  expect Desk(alder_falls()).press(each("n", "nn", "/\r")).lines().last()?.trim()
    == "Press / to search this list."
}

test "a search ignores the spaces around it, and one of only spaces repeats the last" {
  expect place_after("/  church st  \r") == (:roads, 3)
  expect place_after("/church st\r/{each("  ", "\u{a0}")}\r") == (:roads, 4)
}

test "keys that are typed in a search do nothing else" {
  var desk = Desk(alder_falls())
  _ = desk.press("{down}/c6 ")
  expect desk.app.dialog == Dialog { question: :search, typed: "c6 " }
  expect desk.place() == (:roads, 1)
  expect desk.app.plan().county.roads.all(road => not road.is_closed)
}

test "Escape cancels a search" {
  var desk = Desk(alder_falls())
  _ = desk.press("/mill\x1b")
  expect desk.app.dialog is none and desk.app.position == 0
}

test "/ finds a name however its letters were typed" {
  (street, query) = each(("Cafe\u{301} Rd", "café"), ("ΚΑΣΤΡΟ", "ΚΑΣ"), ("Hauptstraße", "STRASSE"))
  var desk = Desk(map_file.parse("junction, A\ndepot, A\nlane, {street}, A, A, 1"), large_screen)
  _ = desk.press("/{query}\r")
  expect desk.app.position == 1
}

fn found_in_turkey(query: Str) -> Text {
  county = map_file.parse("""
    junction, Yard
    junction, İzmir
    junction, Iğdır
    depot, Yard
    road, Main St, Yard, İzmir, 500
    road, East Rd, Yard, Iğdır, 500
    """)
  var desk = Desk(county, large_screen)
  if desk.press("/{query}\r").contains("Nothing in this list") { return "nothing" }
  desk.selection()
}

test found_in_turkey {
  "izmir" => "Main St, Yard ↔ İzmir"
  "IZMIR" => "Main St, Yard ↔ İzmir"
  "İZMİR" => "Main St, Yard ↔ İzmir"
  "ığdır" => "East Rd, Yard ↔ Iğdır"
  "IĞDIR" => "East Rd, Yard ↔ Iğdır"
  "igdir" => "nothing"
}

// Each has the ways to type one letter.
const spellings = [
  "i I İ ı I\u{307} i\u{307} ı\u{307}",
  "î Î i\u{302} ı\u{302} İ\u{302}",
  "g G",
  "ġ Ġ g\u{307}",
  "ğ Ğ G\u{306}",
  "s S",
  "ş Ş s\u{327}",
  "σ ς Σ",
]

test "any spelling of a letter finds any other, and no other letter" {
  letter = each(spellings)
  street = "X{each(letter.words().list())}x Rd"
  var app = App(map_file.parse("junction, A\ndepot, A\nlane, {street}, A, A, 1"))
  for typed_letter in spellings {
    for typed in typed_letter.words() {
      app.select(0)
      app.submit_search("x{typed}x")
      expect (app.position == 1) == (typed_letter == letter)
    }
  }
}
