const opened = Opening { left: 1, middle: 3, right: 4 }
const offered = Scene { marked: 2, opened, offers_switch: true, payment: 25 }

test "a switch is to another door that's still closed" {
  expect offered.choices() == [:stay, :switch(5), :switch(6), :take_payment]
}

test "with no switch on offer, the player can stay or take the payment" {
  expect Scene { ..offered, offers_switch: false }.choices() == [:stay, :take_payment]
}

fn winnings(choice: Choice, prize: Door) -> Int {
  Round { scene: offered, choice, prize }.winnings()
}

test winnings {
  :stay, 2         => 100
  :stay, 5         => 0
  :switch(5), 5    => 100
  :switch(5), 2    => 0
  :take_payment, 2 => 25
  :take_payment, 6 => 25
}
