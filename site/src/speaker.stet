// All of the page's sound goes through this port, so that a test can listen to it.
import ./score { Tone }

// What the player tries out close at hand doesn't interrupt a call and its answers.
pub type Channel = nearby | valley

pub port Speaker {
  // Replaces whatever the channel was playing, so an empty list silences it.
  play(channel: Channel, tones: [Tone])

  // Lets the channel die away, once it has sounded for long enough to be heard.
  release(channel: Channel)

  set_muted(is_muted: Bool)
}
