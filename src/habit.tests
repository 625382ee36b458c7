// What a host opens when they follow their taste, as in "124", for each way that a tie can fall.
fn favored(habit: Habit, prize: Door, marked: Door) -> Text {
  var seen = List<Text>()
  for pick in 0..pick_sides {
    opened = habit.open_doors(prize, marked, Dice { taste: 0, pick, offer: 0 })
    _ = seen.push_unique("{opened.left}{opened.middle}{opened.right}")
  }

  seen.join(" ")
}

test favored {
  :fair, 1, 2    => "345 346 356 456"
  :lefty, 6, 5   => "123"
  :lefty, 2, 3   => "145"
  :righty, 5, 1  => "346"
  :lazy, 6, 1    => "234"
  :lazy, 4, 3    => "125"
  :lazy, 3, 3    => "124 245"
  :nervous, 1, 5 => "346"
  :nervous, 4, 3 => "126"
}

// How many rolls in five bring an offer, when the player is right and when they're wrong.
fn offers(habit: Habit) -> (Int, Int) {
  rolls = [0, 1, 2, 3, 4].map(offer => Dice { taste: 0, pick: 0, offer })
  (
    rolls.count(dice => habit.offers_switch(1, 1, dice)),
    rolls.count(dice => habit.offers_switch(2, 1, dice)),
  )
}

test offers {
  :fair    => (5, 5)
  :lefty   => (5, 5)
  :righty  => (5, 5)
  :lazy    => (5, 5)
  :nervous => (5, 5)
  :tempter => (4, 1)
  :angel   => (1, 4)
}

test "Lefty opens the leftmost goats 2 times in 3, and in a quarter of the rest by chance" {
  opened = Opening { left: 1, middle: 2, right: 3 }
  scene = Scene { marked: 5, opened, offers_switch: true, payment: 20 }
  expect Habit.lefty.ways(scene, 6) == 200 + 25
}

test "the ways that the odds count are the rolls that the host really acts on" {
  habit = each(Habit.all)
  for prize in wall.doors {
    for marked in wall.doors {
      var counts = Map<(Opening, Bool), Int>()
      for taste in 0..3 {
        for pick in 0..20 {
          for offer in 0..5 {
            dice = Dice { taste, pick, offer }
            opened = habit.open_doors(prize, marked, dice)
            counts.increment((opened, habit.offers_switch(prize, marked, dice)))
          }
        }
      }

      for opened in all_openings.filter(opening => not opening.has(marked)) {
        for offers_switch in [true, false] {
          scene = Scene { marked, opened, offers_switch, payment: 20 }
          expect habit.ways(scene, prize) == (counts.get((opened, offers_switch)) else 0)
        }
      }
    }
  }
}
