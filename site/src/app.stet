import router
import site
import widgets/dialog
import ./addresses
import ./double_press
import ./progress
import ./shared { Refusal, Shared }
import ./sound
import ./story { Story }
import ./workshop/workshop { Workshop }

const config = site.Config { base: "./" }

// Nothing goes around `pluck`, which keeps a muted page silent.
claim never uses sound.start_note except [sound.pluck]

// A new button that opens a climb, or a new dialog, can't forget the double press.
claim never uses router.push except [double_press.ClimbButton]
claim never uses dialog.Dialog except [double_press.Dialog]

view Page() {
  match addresses.screen() {
    :resume => <Resume/>
    :story(night) => <Story key={night.number} night={night}/>
    :shared(plan) => <Shared key={router.url} plan={plan} light={addresses.light()}/>
    :workshop(plan) => <Workshop plan={plan} light={addresses.light()}/>
    :torn_link => <Refusal
      title="This link is torn"
      reason="It doesn’t describe a roof. Part of it may be missing."
    />
  }
}

// The night goes in the address, or finishing it would whisk the player on to the next.
view Resume() {
  task redirect {
    router.replace(addresses.of_night(progress.first_unfinished()))
  }
}
