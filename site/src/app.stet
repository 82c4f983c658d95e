import router
import site
import ./addresses
import ./progress
import ./shared { Refusal, Shared }
import ./sound
import ./story { Story }
import ./workshop/workshop { Workshop }

const config = site.Config { base: "./" }

// Nothing goes around `pluck`, which keeps a muted page silent.
claim never uses sound.start_note except [sound.pluck]

view Page() {
  match addresses.screen() {
    :resume => <Resume/>
    :story(night) => <Story key={night.number} night={night}/>
    :shared(plan) => <Shared key={router.url} plan={plan} light={addresses.light()}/>
    :workshop(plan) => <Workshop plan={plan} light={addresses.light()}/>
    :torn_link => <Refusal
      title="This link is torn"
      reason="It doesn’t describe a roof. Part of it may be missing."
    />
  }
}

// The night goes in the address, or finishing it would whisk the player on to the next.
view Resume() {
  task redirect {
    router.replace(addresses.of_night(progress.first_unfinished()))
  }
}
