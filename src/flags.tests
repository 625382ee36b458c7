// Which rounds are out of character, and where the screens flag them.
import ./driver { Game, right, screen_after, six_rounds, to_review }
import ./habit { Habit }
import ./model
import ./review { Review }
import ./review_view
import ./samples
import ./screens { starred }
import ./show { Record }
import ./wall { Door }

// The habits for which this would be out of character.
fn flagged_habits(prize: Door, marked: Door, opened: [Door; 3], offers_switch: Bool) -> Text {
  round = samples.round(samples.scene(marked, opened, offers_switch), prize)
  Habit.all.filter(habit => habit.is_out_of_character(round)).map(habit => habit.name).join(" ")
}

test flagged_habits {
  // Lefty can't open door 1 when it's marked or hides the prize.
  6, 1, [2, 3, 4], true  => "righty tempter"
  1, 6, [2, 3, 4], true  => "righty lazy nervous tempter"
  // Doors 4 and 6 tie for Nervous, and 1 and 5 for Lazy.
  5, 3, [1, 2, 4], true  => "righty tempter"
  5, 3, [1, 2, 6], true  => "lefty righty lazy tempter"
  3, 3, [1, 2, 4], true  => "righty nervous angel"
  3, 3, [2, 4, 5], true  => "lefty righty nervous angel"
  3, 3, [4, 5, 6], false => "lefty lazy nervous tempter"
  6, 1, [2, 3, 4], false => "righty angel"
}

test "a host is out of character just when the model says, in every round that there can be" {
  habit = each(Habit.all)
  for scene in samples.all_scenes() {
    for prize in scene.shut_doors() {
      for choice in scene.choices() {
        round = samples.round(scene, prize, choice)
        expect habit.is_out_of_character(round) == model.is_out_of_character(habit, round)
      }
    }
  }
}

// The word in each round's offer column on the summary.
fn offers(summary: Str) -> Text {
  words = summary.lines()[10..16].flat_map(row => row.words().map(word => "{word}"))
  words.filter(word => word.starts_with("yes") or word.starts_with("no")).join(" ")
}

fn has_no_flag(text: Str) -> Bool {
  not ["yes!", "no!", "! out of character"].any(words => text.contains(words))
}

test "the summary flags the rounds that were out of character, whatever the guess" {
  text = screen_after("{six_rounds}{each(1..=7)}y", seed: 1)
  expect text.contains("Habit      Nervous") and offers(text) == "yes yes yes! yes yes yes!"
  expect text.contains("! out of character")
  expect text.lines()[8].trim() == "The host was out of character in 2 rounds."
}

test "a round's page has the flag and its legend only if that round was out of character" {
  text = screen_after("{to_review}3", seed: 1)
  expect text.lines()[3].contains(" yes! ") and text.contains("! out of character")
  next = screen_after("{to_review}34", seed: 1)
  expect next.contains("Review: round 4") and has_no_flag(next)
}

test "either side of a tie is in character" {
  text = screen_after(to_review, seed: 7)
  expect text.contains("Habit      Nervous") and has_no_flag(text)
  expect text.lines()[12].contains("3  g  g [·] ·  $  g  yes ")
  expect text.contains("The host was never out of character.")
}

test "Tempter is flagged for an offer or the lack of one, and the next host by their own habit" {
  text = screen_after(to_review, seed: 8)
  expect text.contains("Habit      Tempter") and offers(text) == "no no! no yes no yes!"

  next = screen_after("{to_review}n{to_review}", seed: 8)
  expect next.contains("Habit      Lazy") and offers(next) == "yes yes! yes! yes yes! yes"
  expect next.contains("The host was out of character in 3 rounds.")
}

test "Angel is flagged for withholding a switch only when the mark was wrong" {
  text = screen_after(to_review, seed: 10)
  expect text.contains("Habit      Angel") and offers(text) == "no yes yes no! yes yes"
  expect text.lines()[10].contains("[$]")
  expect text.contains("The host was out of character in 1 round.")
}

test "Fair is never flagged" {
  text = screen_after(to_review, seed: 2)
  expect text.contains("Habit      Fair") and has_no_flag(text)
  expect text.contains("The host was never out of character.")
}

test "a round can be both coached and flagged" {
  text = screen_after("3cc{to_review[1..]}", seed: 5)
  expect text.contains("Habit      Righty") and starred(text) == [1]
  expect offers(text) == "yes! yes yes yes yes! yes"
  expect text.lines()[16].starts_with("* coached  ! out of character ")
  expect text.lines()[16].contains("total") and text.contains("Coaching in 1 round adds 10.00")
}

test "nothing is flagged before the guess, or on any of the coach's pages" {
  var game = Game(each(1, 5, 8, 10))
  for key in " {"3cct ".repeat(6)}1".chars { expect has_no_flag(game.press("{key}")) }

  expect not has_no_flag(game.press("y"))
  for _ in 0..8 {
    page = game.press("c")
    expect page.lines()[0].contains("Coach: ") and has_no_flag(page)
    _ = game.press("c{right}")
  }
}

test "a show can be out of character in every round" {
  rounds = List.filled(6, samples.round(samples.scene(4, [1, 2, 3]), 5))
  record = Record { rounds, guess: :lefty, habit: :righty }
  expect review_view.page_rows(Review(record), :summary)[8]
    == "The host was out of character in 6 rounds."
  review_view.check_pages(record)
}
