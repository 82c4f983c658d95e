// The card that shows once the climbers are away.
import icons { Icon }
import ./rules/attempt { Attempt, Stars }

pub view Ending(attempt: Attempt, on.replay, children: view()) {
  <section class="ending" aria-label="The escape">
    <h3>"Over the wall! " <StarRow earned={attempt.stars()}/></h3>
    <ul>
      <li>"They got away."</li>
      <li class.missed={attempt.is_guard_awake()}>
        if attempt.is_guard_awake() { "The guard woke." } else { "The guard slept on." }
      </li>
      <li class.missed={attempt.has_asked_owl()}>
        if attempt.has_asked_owl() { "The owl helped." } else { "No owl was needed." }
      </li>
    </ul>
    <div class="row">
      <button on.click={on.replay()}><Icon name={icons.play}/>"Watch again"</button>
      children()
    </div>
  </section>
}

pub view StarRow(earned: Stars) {
  <span class="stars" role="img" aria-label="{earned} of 3 stars">
    {"★".repeat(earned)} <span class="unearned">{"☆".repeat(3 - earned)}</span>
  </span>
}
