// The "Send away" button. Unless a test says otherwise, it's on the first season's first day.
import json
import test_tabs { BrowserTab, becomes_true, css, wait }
import ../driver {
  account_of, follow, gauges, open_game, paused_at, play_a_day, play_until, resume, totals,
}
import ../rules/evening { Evening }
import ../rules/film { Film }
import ../rules/helpers { morning_of, opening_day }
import ../rules/plan { Plan }
import ../rules/season { Season }

with test_tabs

// They're the whole line at 12:20.
const the_three: List<Text> = ["Greta T.", "Oscar O.", "Tara T."]

// The names on all the cards that have this in them, out of everyone in the picture.
fn cards_with(tab: BrowserTab, text: Str) -> List<Text> {
  var seen = Set<Text>(), found = List<Text>()
  loop {
    tab.press("n")
    name = tab.texts(css(".portrait h2"))[0]
    if seen.has(name) { return found.sorted() }
    seen.add(name)
    if tab.texts(css(".portrait"))[0].contains(text) { found.push(name) }
  }
}

fn send(tab: BrowserTab, name: Str) {
  follow(tab, name)
  tab.click("Send away")
}

test "someone who's sent away leaves in the next tick, and is reported as having walked away" {
  set_time_limit(180s)
  tab = paused_at("12:20")
  expect tab.has_text(css("[aria-label='What the signs mean']"), "Send away")
  send(tab, "Oscar O.")
  expect tab.texts(css(".sending-away")) == ["Leaving"] and gauges(tab)[2] == "3"
  tab.click("Play")
  wait(400ms)
  expect gauges(tab)[2] == "2" and tab.is_visible("Leaving")
  expect tab.texts(css(".portrait li")).last() == "12:20 You sent them away"

  tab.click("Skip to evening")
  expect totals(tab) == ["You took ₺309", "22", "34", "164", "220"]
  expect tab.is_visible("22 cones, and ₺89 in tips")
  expect tab.texts(css(".reasons li", showing: "sent")) == ["You sent them away 1"]
  expect account_of(tab, "Greta T.").has("12:42 Paid ₺10")
  expect account_of(tab, "Tara T.").has("13:10 Paid ₺10")
  row = account_of(tab, "Oscar O.")[0]
  expect row.contains("Walked away You sent them away") and row.ends_with(" ₺0")
  expect tab.is_visible("Walked away. You sent them away.")
}

test "several can be sent away in one pause, which a reload keeps and the next day doesn't" {
  set_time_limit(240s)
  tab = paused_at("12:20")
  for name in the_three { send(tab, name) }
  expect cards_with(tab, "Leaving") == the_three and cards_with(tab, "Send away").is_empty()
  tab.click("Skip to evening")
  expect totals(tab) == ["You took ₺312", "22", "33", "165", "220"]
  expect tab.texts(css(".reasons li", showing: "sent")) == ["You sent them away 3"]
  expect account_of(tab, "Lena B.").has("12:57 Paid ₺10")
  played = tab.texts(css("aside")) + the_three.flat_map(name => account_of(tab, name))
  expect played.count(line => line == "12:20 You sent them away") == 3

  tab.reload()
  expect tab.texts(css("aside")) + the_three.flat_map(name => account_of(tab, name)) == played
  for (tick, time, waiting) in [(275, "12:17", "3"), (300, "12:30", "0")] {
    tab.type("Replay time", "{tick}")
    tab.focus("Play")
    expect gauges(tab)[0] == time and gauges(tab)[2] == waiting
    expect cards_with(tab, "Send away").is_empty()
  }

  tab.click("Next morning")
  play_a_day(tab)
  expect tab.is_visible("Day 2 of 10") and tab.count(css(".reasons li", showing: "sent")) == 0
}

test "only those in line have the button, and the keyboard alone can press it" {
  set_time_limit(180s)
  tab = paused_at("12:20")
  expect gauges(tab)[1] != "0" and cards_with(tab, "Send away") == the_three
  follow(tab, "Tara V.")
  expect tab.texts(css(".sending-away")).join("") == ""
  follow(tab, "Oscar O.")
  for _ in 0..2 {
    if not tab.is_focused("Send away") { tab.press("shift+tab") }
  }

  expect tab.is_focused("Send away")
  tab.press(each("enter", "space"))
  expect tab.is_visible("Leaving") and tab.is_focused(css(".portrait"))
  tab.press("p")
  expect becomes_true(1s, () => gauges(tab)[2] == "2")
}

test "a regular can be sent away late in the day, and nobody can be after closing" {
  set_time_limit(240s)
  tab = paused_at("19:35")
  send(tab, "Yara S.")
  tab.click("Play")
  expect becomes_true(10s, () => gauges(tab)[0] >= "20:00")
  tab.click("Pause")
  expect tab.is_visible("Closed") and cards_with(tab, "Send away").is_empty()
  tab.click("Skip to evening")
  expect totals(tab) == ["You took ₺314", "23", "32", "165", "220"]
  reasons = tab.texts(css(".reasons li"))
  expect reasons.has("Too late, the stall closed 3") and reasons.has("You sent them away 1")
  expect tab.count(css(".mark-walked_away")) == 4
}

test "in the heat wave, those who have paid the cashier have no button, and their cards say why" {
  set_time_limit(240s)
  tab = resume(morning_of(:heat))
  play_until(tab, "12:00")
  waiting = gauges(tab)[2].to_int() else panic("not a count")
  expect waiting > 4 and cards_with(tab, "Send away").size == waiting - 4
  expect cards_with(tab, "They've paid, so they stay for their cone.").size == 4
}

test "the evening of a day on which everyone was sent away comes back, with no sales" {
  set_time_limit(120s)
  var shot = Film(opening_day(), Plan {}), banked = Season(3)
  while not shot.day.is_over() {
    for id in shot.day.line() { shot.send_away(id) }
    shot.roll_to(shot.last_tick() + 1, Plan {})
  }

  expect banked.bank(:opening, shot.day)
  kept = Evening { morning: Season(3), plans: shot.plans, sent_away: shot.sent_away }
  tab = open_game(season: json.encode(banked), evening: json.encode(kept))
  expect totals(tab) == ["You took ₺0", "0", "7", "213", "220"]
  expect tab.texts(css(".reasons li")) == ["You sent them away 7", "No trick within sight 213"]
  expect tab.count(css(".mark-walked_away")) == 7 and tab.count(css(".mark-bought")) == 0
  tab.click("Next morning")
  expect tab.texts(css(".ledger tbody tr")) == ["1 Opening day 0 7 213 220 ₺0"]
}
