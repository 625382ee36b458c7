// The doors, and all that a player can see of a round. Nothing here is a secret.

pub const door_count = 6
pub const prize_coins = 100

// Doors are numbered from the left, as they are on the screen.
pub type Door = Int where 1 <= it <= door_count

pub const doors: [Door; door_count] = [1, 2, 3, 4, 5, 6]

pub type Payment = Int where 15 <= it <= 40

// The three doors that a host opens.
pub data Opening { left: Door, middle: Door, right: Door } where left < middle < right

pub fn Opening.has(self, door: Door) -> Bool {
  claim result == [@left, @middle, @right].has(door)

  door == @left or door == @middle or door == @right
}

// What the player knows of a round when it's time to choose.
pub data Scene { marked: Door, opened: Opening, offers_switch: Bool, payment: Payment }
  where not opened.has(marked)

pub fn Scene.shut_doors(self) -> List<Door> {
  claim every door: Door { result.has(door) != @opened.has(door) }

  doors.filter(door => not @opened.has(door))
}

pub type Choice = stay | switch(Door) | take_payment

pub fn Scene.allows(self, choice: Choice) -> Bool {
  // Only a switch is ever refused: if none is offered, or it's to your own door or an open one.
  claim result
    != (choice is :switch(door)
      and (not @offers_switch or [@marked, @opened.left, @opened.middle, @opened.right].has(door)))

  match choice {
    :stay | :take_payment => true
    :switch(door) => @offers_switch and door != @marked and not @opened.has(door)
  }
}

pub fn Scene.choices(self) -> List<Choice> {
  claim every choice: Choice { result.has(choice) == @allows(choice) }

  all: List<Choice> = [:stay] + doors.map(door => Choice.switch(door)) + [:take_payment]
  all.filter(choice => @allows(choice))
}

// The door that the player ends up with, or none if they take the payment.
pub fn Scene.door_for(self, choice: Choice) -> Door? {
  match choice {
    :stay => @marked
    :switch(door) => door
    :take_payment => none
  }
}

// A round that's over. The prize is shown whatever the player chose.
pub data Round { scene: Scene, choice: Choice, prize: Door }
  where scene.allows(choice), not scene.opened.has(prize)

pub fn Round.winnings(self) -> Int {
  claim match @choice {
    :stay => result == if @prize == @scene.marked { 100 } else { 0 }
    :switch(door) => result == if @prize == door { 100 } else { 0 }
    :take_payment => result == @scene.payment
  }

  door = @scene.door_for(@choice) else return @scene.payment
  if door == @prize { prize_coins } else { 0 }
}
