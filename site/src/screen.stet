// The size of lettering that suits the screen.
import ./lettering { Hand }

pub var hand = hand_for_screen()

fn hand_for_screen() -> Hand {
  if Window.matches_media("(max-width: 40rem)") { :large } else { :fine }
}

task follow_screen {
  loop {
    await Window.wait_for(["resize"])
    @hand = hand_for_screen()
  }
}
