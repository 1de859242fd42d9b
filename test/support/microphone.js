// Records what a page sends to the loudspeaker. The page's AudioContext becomes an offline one, so
// the browser's own Web Audio does all the mixing and resampling, but its clock moves only when the
// test says so, and a slow machine hears just what a fast one does.
{
  const rate = 48000;
  const longest_seconds = 20;
  let context, rendering;

  window.AudioContext = class extends OfflineAudioContext {
    // As on a phone, nothing is heard until the page has called `resume`.
    #switch = new GainNode(this, { gain: 0 });

    constructor() {
      if (context) throw new Error("the page made a second AudioContext");
      super(1, longest_seconds * rate, rate);
      this.#switch.connect(super.destination);
      context = this;
    }

    get destination() { return this.#switch; }
    async resume() { this.#switch.gain.value = 1; }
    async suspend() { this.#switch.gain.value = 0; }
  };

  const clock = OfflineAudioContext.prototype;
  const run = () => (rendering ? clock.resume.call(context) : (rendering = context.startRendering()));

  window.microphone = {
    listen(seconds) {
      const paused = clock.suspend.call(context, context.currentTime + seconds);
      run();
      return paused;
    },

    take_a_call: () => context.suspend(),

    // All that was heard while it listened.
    async finish() {
      const size = Math.round(context.currentTime * rate);
      run();
      return { rate, samples: [...(await rendering).getChannelData(0).subarray(0, size)] };
    },
  };
}
