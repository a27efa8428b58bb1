// piano.py puts this in the page before it loads. It gives the page frames when it's told to, an
// AudioContext that records what would have gone to the loudspeaker, and canvases that can be lost.
function fitEar(seconds, sampleRate, heads) {
  let context, recording, restingHeads;
  let frameTime = 0;
  let waitingForFrame = [];
  let lostCanvases = [];

  // The dice fall the same way on every run.
  crypto.getRandomValues = (array) => array.fill(7);

  window.requestAnimationFrame = (callback) => waitingForFrame.push(callback);

  // Most of the page's canvases aren't in the document.
  const canvases = new Set();
  const getContext = HTMLCanvasElement.prototype.getContext;
  HTMLCanvasElement.prototype.getContext = function (...options) {
    canvases.add(this);
    return getContext.apply(this, options);
  };

  // As in a browser, it starts suspended, and its clock stands still until it's resumed.
  window.AudioContext = class extends OfflineAudioContext {
    #isRunning = false;

    constructor() {
      super(1, seconds * sampleRate, sampleRate);
      if (context) throw new Error("the page made a second AudioContext");
      context = this;
      const ready = performance.now() + ear.freezeMs;
      while (performance.now() < ready);
    }

    get state() {
      return this.#isRunning ? "running" : "suspended";
    }

    async resume() {
      if (ear.allowsSound) this.#isRunning = true;
    }

    async record(duration) {
      if (!this.#isRunning) return;
      const stopped = super.suspend(this.currentTime + duration);
      this.roll();
      await stopped;
    }

    roll() {
      if (recording) super.resume();
      else recording = this.startRendering();
    }
  };

  // Places are fractions of the way across and down the picture.
  function rowOfColors(down, columns) {
    const canvas = document.querySelector("canvas");
    const top = Math.floor(down * canvas.height);
    const row = canvas.getContext("2d").getImageData(0, top, canvas.width, 1).data;
    return columns.map((across) => {
      const at = 4 * Math.floor(across * canvas.width);
      return [...row.slice(at, at + 4)];
    });
  }

  // The colors down the middle of each hammer's head, as in site/src/helpers.tests.
  function headsAt(heights) {
    const rows = heights.map((down) => rowOfColors(down, heads.columns));
    return heads.columns.map((_, key) => rows.map((row) => row[key]).join());
  }

  function wipeLostCanvases(eventName) {
    for (const canvas of lostCanvases) {
      canvas.getContext("2d").reset();
      canvas.dispatchEvent(new Event(eventName));
    }
  }

  const nextTask = () => new Promise((resolve) => setTimeout(resolve));

  window.ear = {
    allowsSound: true,

    // A slow phone takes a while to make an AudioContext, and does nothing else meanwhile.
    freezeMs: 0,
    canvases,

    // The browser gets around to starting the sound that it was asked for.
    async start() {
      ear.allowsSound = true;
      await context.resume();
    },

    // Runs a slow screen's frame, which is four ticks, and returns the keys that it shows striking.
    async frame() {
      while (waitingForFrame.length === 0) await nextTask();
      frameTime += 100;
      for (const callback of waitingForFrame.splice(0)) callback(frameTime);
      await nextTask();
      for (const canvas of lostCanvases) canvas.getContext("2d").reset();
      restingHeads ??= headsAt(heads.resting);
      const raised = headsAt(heads.striking);
      return raised.flatMap((head, key) => (head === restingHeads[key] ? [key] : []));
    },

    colorAt: (across, down) => rowOfColors(down, [across])[0],

    // As in a browser, a lost canvas shows nothing, and is still blank when it's restored.
    lose(isChosen) {
      lostCanvases = [...canvases].filter(isChosen);
      wipeLostCanvases("contextlost");
    },

    restore() {
      wipeLostCanvases("contextrestored");
      lostCanvases = [];
    },

    // Lets the sound go on with no frames, and returns where that stretch is in the recording.
    async listen(duration) {
      const sample = () => Math.round(context.currentTime * sampleRate);
      const start = sample();
      await context.record(duration);
      return [start, sample()];
    },

    // Returns the whole recording, as 32-bit floats in base64.
    async finish() {
      context.roll();
      const bytes = new Uint8Array((await recording).getChannelData(0).buffer);
      return btoa(Array.from(bytes, (byte) => String.fromCharCode(byte)).join(""));
    },
  };
}
