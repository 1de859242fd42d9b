// The music that's playing, which is one performance at a time.
//
// A performance stops at its end, when its button is pressed again, or when another starts. It's
// also stopped when what it's of changes or leaves the screen: by game.stet for the player's truck,
// by visit.stet for a friend's, and by editor.stet for a draft.
//
// A verdict follows when a truck with a pipe on every note plays to its end, unless the player has
// used the bench meanwhile.
import ./organ { Organ }
import ./score { Score }
import ./speaker { Speaker }

// Whose truck it is.
pub type Owner = player | friend

// The birds know how a truck's tune should go, and they whistle a draft too.
pub type Performance = truck(Organ, Owner) | birds(Organ, Owner) | draft(Score)

pub type Performer = truck | birds

fn Performance.performer(self) -> Performer {
  match self {
    :truck(_, _) => :truck
    :birds(_, _) | :draft(_) => :birds
  }
}

type Playing { performance: Performance, was_bench_used: Bool = false }

var playing: Playing? = none

pub live performer = @playing?.performance.performer()

// How many of the tune's notes have begun, and whether the latest is still sounding.
pub var begun: Size = 0
pub var is_sounding = false

// The organ that has just played its tune to the end, while the verdict on it is showing. Only the
// player's own yard draws one.
pub var verdict_on: Organ? = none

// A note looks as if it ends this much early, so that a repeated one is seen twice.
const gap_ms = 80

pub fn is_playing(beat: Int) -> Bool { @is_sounding and beat == @begun - 1 }

// Starts a performance, or only stops the music if that performer is playing already.
pub fn toggle(performance: Performance) {
  was_playing = @performer == performance.performer()
  stop()
  if not was_playing { perform(performance) }
}

pub fn stop() {
  if @playing is none { return }
  perform.stop()
  finish()
}

// Another tab can change the player's own truck while a friend's or a draft is playing here.
pub fn stop_own_truck() {
  if @playing?.performance is some(:truck(_, :player) | :birds(_, :player)) { stop() }
}

// A verdict would take the keys from someone who's typing.
pub fn note_use_of_bench() {
  if edit @playing is some(playing) { playing.was_bench_used = true }
}

pub fn close_verdict() { @verdict_on = none }

action perform(performance: Performance) {
  restart if running

  // The truck plays just what was welded, and only the birds play the tune as it should be.
  claim before Speaker.play(sound) {
    match performance {
      :truck(organ, _) => sound is :truck(played) and played == score.of(organ)
      :birds(organ, _) => sound is :birds(played) and played == score.ideal(organ)
      :draft(written) => sound is :birds(played) and played == written
    }
  }

  music = match performance {
    :truck(organ, _) => score.of(organ)
    :birds(organ, _) => score.ideal(organ)
    :draft(written) => written
  }

  Speaker.play(if performance.performer() == :truck { :truck(music) } else { :birds(music) })
  @playing = Playing { performance }
  await keep_time(music)
  if performance is :truck(organ, _) and organ.stars() > 0 and @playing?.was_bench_used == false {
    @verdict_on = organ
  }

  finish()
}

// The sound is stopped even at the tune's end, since it falls behind if a phone suspends it.
fn finish() {
  Speaker.stop_tune()
  @playing = none
  @begun = 0
  @is_sounding = false
}

// Each wait is counted from the start, so that the picture can't drift from the sound.
fn keep_time(music: Score) {
  started = Clock.monotonic()
  for toot in music.toots {
    await wait_until(started, toot.start_ms)
    @begun += 1
    @is_sounding = true
    await wait_until(started, toot.start_ms + toot.duration_ms - gap_ms)
    @is_sounding = false
  }

  await wait_until(started, music.duration_ms)
}

fn wait_until(started: MonotonicTime, ms: Int) {
  await sleep(Duration.from_ms(max(0, ms - (Clock.monotonic() - started).ms())))
}
