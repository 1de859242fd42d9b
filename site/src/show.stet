// A performance of the tune, either by the truck or by the birds, who know how it should go.
import ./organ { Organ }
import ./score { Score }
import ./speaker { Speaker }

pub type Performer = truck | birds

pub var performer: Performer? = none

// Whether the performance is of the player's own truck, and not a friend's or a draft.
var is_of_own_truck = false

// How many of the tune's notes have begun, and whether the latest is still sounding.
pub var begun: Size = 0
pub var is_sounding = false

// The organ that has just played its tune to the end, while the verdict on it is showing.
pub var reviewed: Organ? = none

var is_review_wanted = false

// A note looks as if it ends this much early, so that a repeated one is seen twice.
const gap_ms = 80

pub fn is_playing(beat: Int) -> Bool { @is_sounding and beat == @begun - 1 }

// Starts a performance, or stops it if that performer is playing already.
pub fn toggle(performer: Performer, organ: Organ, is_own: Bool) {
  was_playing = @performer == performer
  stop()
  if was_playing { return }
  @is_of_own_truck = is_own
  perform(performer, organ)
}

// The same for the birds, with a tune that's still being written.
pub fn toggle_whistling(music: Score) {
  if @performer is none { whistle(music) } else { stop() }
}

pub fn stop() {
  if @performer is none { return }
  perform.stop()
  whistle.stop()
  finish()
}

// Another tab can change the player's own truck while a friend's or a draft is playing here.
pub fn stop_own_truck() {
  if @is_of_own_truck { stop() }
}

pub fn close_review() { @reviewed = none }

// Lets this performance end without a verdict, which would take the keys from someone who's typing.
pub fn skip_review() { @is_review_wanted = false }

// The sound is stopped even at the tune's end, since it falls behind if a phone suspends it.
fn finish() {
  Speaker.stop_tune()
  @performer = none
  @is_of_own_truck = false
  @begun = 0
  @is_sounding = false
}

action perform(performer: Performer, organ: Organ) {
  restart if running

  // The truck plays just what was welded, and only the birds play the tune as it should be.
  claim before Speaker.play(sound) {
    match sound {
      :truck(played) => performer == :truck and played == score.of(organ)
      :birds(played) => performer == :birds and played == score.ideal(organ)
      else => false
    }
  }

  music = score.of(organ)
  Speaker.play(match performer {
    :truck => :truck(music)
    :birds => :birds(score.ideal(organ))
  })

  @performer = performer
  @is_review_wanted = performer == :truck and organ.stars() > 0
  await keep_time(music)
  if @is_review_wanted { @reviewed = organ }
}

action whistle(music: Score) {
  restart if running

  Speaker.play(:birds(music))
  @performer = :birds
  await keep_time(music)
}

// Each wait is counted from the start, so that the picture can't drift from the sound.
fn keep_time(music: Score) {
  started = Clock.monotonic()
  for toot in music.toots {
    await wait_until(started, toot.start_ms)
    @begun += 1
    @is_sounding = true
    await wait_until(started, toot.start_ms + toot.duration_ms - gap_ms)
    @is_sounding = false
  }

  await wait_until(started, music.duration_ms)
  finish()
}

fn wait_until(started: MonotonicTime, ms: Int) {
  await sleep(Duration.from_ms(max(0, ms - (Clock.monotonic() - started).ms())))
}
